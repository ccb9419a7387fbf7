// Who is calling, and which rows they may reach. A statement takes each table from one of these
// functions, so a handler can't forget a check.
import sql
import server/tables

// ## Styles

pub type Styles {}
Styles is tables.Shared { name = "style" }

pub fn styles() -> sql.Rows<Styles> { Styles.rows().read_only() }
