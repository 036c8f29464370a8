// What a report holds.

// `rows` has the grand total first, and each row is followed at once by those beneath it.
pub data Report<K, S> { columns: List<Heading<K>>, rows: List<Row<K, S>> }

// The grand total has no parts. A row that's directly beneath another has its parts, and one more.
// A row has a cell for each column where it has entries, in the columns' order.
pub data Row<K, S> { parts: List<Heading<K>>, count: Size, summary: S, cells: List<Cell<K, S>> }

pub data Cell<K, S> { column: Heading<K>, count: Size, summary: S }

// One of a level's parts, or all of those that a limit left over.
pub type Heading<K> = part(K) | others

// What a row or a column is judged by, when it's put in order among its siblings.
pub data Sibling<K, S> { part: K, count: Size, summary: S }
