// What a report holds.
import format { Coded }

// `rows` has the grand total first, and each row is followed at once by those beneath it.
pub data Report<K, S> { columns: List<Heading<K>>, rows: List<Row<K, S>> }

// The grand total has no parts. A row that's directly beneath another has its parts, and one more.
// A row has a cell for each column where it has entries, in the columns' order.
pub data Row<K, S> { parts: List<Heading<K>>, count: Size, summary: S, cells: List<Cell<K, S>> }

pub data Cell<K, S> { column: Heading<K>, count: Size, summary: S }

// One of a level's parts, or all the rest: those that a limit left over and, if the columns are
// listed, any that aren't in the list.
pub type Heading<K> = part(K) | others

// What a row or a column is judged by, when it's put in order among its siblings.
pub data Sibling<K, S> { part: K, count: Size, summary: S }

// An installed package's types don't print by their parts, so each of these says how it prints.
Report<K: Shown, S: Shown> is Shown {
  fn text(self) -> Text { "Report \{ columns: {@columns}, rows: {@rows} }" }
}

Row<K: Shown, S: Shown> is Shown {
  fn text(self) -> Text {
    "Row \{ parts: {@parts}, count: {@count}, summary: {@summary}, cells: {@cells} }"
  }
}

Cell<K: Shown, S: Shown> is Shown {
  fn text(self) -> Text {
    "Cell \{ column: {@column}, count: {@count}, summary: {@summary} }"
  }
}

Heading<K: Shown> is Shown {
  fn text(self) -> Text {
    match self {
      :part(part) => "part({part})"
      :others => "others"
    }
  }
}

Sibling<K: Shown, S: Shown> is Shown {
  fn text(self) -> Text {
    "Sibling \{ part: {@part}, count: {@count}, summary: {@summary} }"
  }
}

// A type that says how it prints has no format unless it asks. These give JSON and all the rest.
Report<K: Coded<F>, S: Coded<F>> is Coded
Row<K: Coded<F>, S: Coded<F>> is Coded
Cell<K: Coded<F>, S: Coded<F>> is Coded
Heading<K: Coded<F>> is Coded
Sibling<K: Coded<F>, S: Coded<F>> is Coded
