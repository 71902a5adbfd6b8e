// The people who connect.

pub type Name = Text where is_name(it)

// `code` stands for the role in the roll file.
pub table Role | code: Int {
  public       | 0
  member       | 1
  clerk        | 2
}

pub data Person { name: Name, role: Role }

pub const name_rule: Literal = "A name has 1 to 64 ASCII letters, digits, -, _ or ."

// A name is one word of the protocol, so it can't have a space in it.
fn is_name(text: Str) -> Bool {
  1 <= text.size <= 64
    and text.bytes.all(c => c is 'a'..='z' | 'A'..='Z' | '0'..='9' | '-' | '_' | '.')
}
