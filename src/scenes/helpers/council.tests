// The people in every scene, and their roll.
import ../../people { Role }

// Cleo is the clerk, Pat is of the public, and the rest are members.
pub const everyone: List<Str> = ["cleo", "mayor", "ann", "bob", "cy", "di", "pat"]

// Generated steps choose among just these members, so that they often name the same one.
pub type Councillor = mayor | ann | bob

pub fn everyone_but(absent: [Str]) -> List<Str> { everyone.filter(name => not absent.has(name)) }

fn role_of(name: Str) -> Role {
  match name {
    "cleo" => :clerk
    "pat" => :public
    else => :member
  }
}

pub fn token_of(name: Str) -> Text { "token-of-{name}-0123456789" }

pub fn login(name: Str) -> Text { "LOGIN {token_of(name)}" }

pub fn roll_of(names: [Str]) -> Text {
  names.map(name => "{name} {role_of(name).code} {token_of(name)}\n").join("")
}

pub const usual_roll: Text = roll_of(everyone)
