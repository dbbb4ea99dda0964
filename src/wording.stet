// Words that may have a shorter form, for a small screen.

pub type Form = full | brief

// `brief` is none if the words are the same on any screen.
pub data Wording { full: Text, brief: Text? = none }

pub fn Wording.in_form(self, form: Form) -> Text {
  if form is :brief { @brief else @full } else { @full }
}

// The form for a line of this width.
pub fn Wording.within(self, columns: Size) -> Text {
  @in_form(if @full.char_count() <= columns { :full } else { :brief })
}
