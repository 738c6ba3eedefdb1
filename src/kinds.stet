// The kinds of row that a file may have.
import unicode

pub type Kind = subscription | change | discount | pause | cancel | fee

pub const kind_names: Text = Kind.all.map(kind => kind.name).join(", ")

pub fn Kind.read(cell: Str) -> Kind? { Kind.from_name(unicode.trim(cell).lower_ascii()) }
