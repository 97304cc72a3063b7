expect isolated("Ann") == "Ann"
expect isolated("\u{2069}\u{202E}فاطمة") == "\u{2068}فاطمة\u{2069}"

// A joiner is part of how some names are spelled.
expect contained("علی\u{200C}رضا\nحسن") == "علی\u{200C}رضا حسن"
