// Text from the command line.
import system

// Declare this in place of a Text, which would take any bytes, and escape those that aren't UTF-8.
pub type Argument { pub readonly typed: Text }

pub Argument is Shown {
  fn text(self) -> Text { @typed }
}

pub Argument is FromText {
  misfit = "must be UTF-8"

  fn read(escaped: Str) -> Argument? {
    Argument { typed: try system.raw_name_bytes(escaped).into_text() }
  }
}

pub fn join(arguments: [Argument]) -> Text { arguments.map(argument => argument.typed).join(" ") }
