// The edits that keep the home currency in step with the school's terms.
part of options

// A home rate is for one currency of the school's, so it goes when that does.
pub fn Choices.set_terms(edit self, terms: Terms) {
  claim @terms == terms and @student == old @student and @options == old @options
  claim @home == if terms.currency == old @terms.currency { old @home } else { none }

  if terms.currency != @terms.currency { @home = none }
  @terms = terms
}

pub type HomeRefusal = schools_own

pub fn Choices.set_home(edit self, home: Home?) {
  claim fails == (home?.code == @terms.currency.code)
  claim @home == if succeeds { home } else { old @home }

  // Every option is the same plan as it was, so it has the same figures and warnings.
  claim identical(@options, old @options) and identical(@terms, old @terms)
  claim every option in @options { identical(@plan_of(option), (old self).plan_of(option)) }

  if home?.code == @terms.currency.code { fail HomeRefusal.schools_own }
  @home = home
}
