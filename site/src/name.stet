// A person's or a desk's name, for a line that also has a time or a date.
import ../../share/names

pub view Name(name: Str) { <bdi>{names.contained(name)}</bdi> }
