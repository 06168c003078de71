// What the engineers write: tables, versions and a plan.

pub data Location { file: Text, line: Int }

pub Location is Shown {
  fn text(self) -> Text { "{@file}:{@line}" }
}

// A mistake that keeps the input from being checked at all.
pub data InputError { at: Location?, message: Text }

pub InputError is Shown {
  fn text(self) -> Text {
    if @at is some(at) { "{at}: {@message}" } else { @message }
  }
}

pub data ColumnDeclaration {
  name: Text,
  is_required: Bool = false,
  has_default: Bool = false,
  copy_of: Text? = none,
  // These two describe the rows that are there already, so only a starting table can have them.
  is_filled: Bool = false,
  is_synced: Bool = false,
}

pub data TableDeclaration { name: Text, columns: List<ColumnDeclaration>, at: Location }
