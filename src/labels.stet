// Exhibits' labels.
import ./names

pub data Label { name: Text }

pub Label is Shown, FromText {
  misfit = names.code_format
  fn text(self) -> Text { @name }
  fn read(text: Str) -> Label? { Label { name: try names.read_code(text) } }
}
