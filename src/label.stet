// What a reader calls an article that they've had: "4" for a delivery, and "f4" for a find.
import ./mailbox { Number }

pub type Label = delivery(Number) | find(Number)

pub Label is Shown {
  fn text(self) -> Text {
    match self {
      :delivery(number) => "{number}"
      :find(number) => "f{number}"
    }
  }
}
