// What a reader calls an article that they've had: "4" for a delivery, and "f4" for a find.
import server/store

// A reader's deliveries are numbered from 1, with no gaps. So are their finds, separately.
pub type Number = Int

pub type Label = delivery(Number) | find(Number)

pub Label is store.Row

pub Label is Shown {
  fn text(self) -> Text {
    match self {
      :delivery(number) => "{number}"
      :find(number) => "f{number}"
    }
  }
}

// Deliveries come first and then finds, each by number.
pub fn Label.sort_key(self) -> (Int, Number) {
  match self {
    :delivery(number) => (0, number)
    :find(number) => (1, number)
  }
}
