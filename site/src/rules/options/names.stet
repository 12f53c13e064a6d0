// What an option may be called.
part of options

pub const max_name_size = 30

// This is what the registration alone is called, beside the options.
pub const no_changes = "No changes"

pub type OptionName = Text
  where 1 <= it.char_count() <= max_name_size
    and unicode.trim(it) == it
    and not it.equals_no_case_ascii(no_changes)

fn is_same_name(a: Str, b: Str) -> Bool { unicode.name_key(a) == unicode.name_key(b) }

fn can_be_told_apart(options: [Option]) -> Bool {
  options.all(a => options.count(b => a.id == b.id or is_same_name(a.name, b.name)) == 1)
}

fn Choices.free_name(self) -> OptionName {
  for number in 1..=max_options {
    name = "Option {number}"
    if not @options.any(option => is_same_name(option.name, name)) { return name }
  }

  panic("a plan with room for an option has a name for it")
}

pub type NameRefusal = option_is_gone | wrong_size | reserved | taken

pub fn Choices.rename(edit self, id: Int, typed: Str) {
  claim if fails { self == old self }
  claim shares_the_same(old self, self) and @options.size == old @options.size
  claim if succeeds {
    every at, was in old @options {
      @options[at].id == was.id
        and @options[at].courses == was.courses
        and @options[at].name == if was.id == id { unicode.trim(typed) } else { was.name }
    }
  }

  at = @position(id) else fail NameRefusal.option_is_gone
  name = unicode.trim(typed)
  if not (1 <= name.char_count() <= max_name_size) { fail NameRefusal.wrong_size }
  if is_same_name(name, no_changes) { fail NameRefusal.reserved }
  if @options.any(other => other.id != id and is_same_name(other.name, name)) {
    fail NameRefusal.taken
  }

  @options[at].name = name
}
