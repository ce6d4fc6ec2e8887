// Places' names are compared in three ways, each for its own job. A name is saved as it was typed.
//
//                         capitals   spaces at its ends   other spacing   accents
// `duplicate_key`         ignored    ignored              ignored         count
// `is_rename`             ignored    ignored              counts          count
// `sort_key`              ignored    ignored              counts          ignored
import text_search
import unicode

// A place can't be added or renamed with a name that has the same key as another's.
pub fn duplicate_key(name: Str) -> Text {
  // These are Unicode's zero-width spaces. The joiners stay, since they can change how a word
  // looks.
  visible = unicode.split_where(name, c => c is '\u{200b}' | '\u{2060}' | '\u{feff}').join("")
  unicode.name_key(unicode.words(visible).join(" "))
}

// Whether an edit has to be checked for a duplicate. An earlier release may have saved "Post
// Office" beside one with two spaces, and either can still be edited under its own name. This can't
// go by `duplicate_key`, which would then let one be given the other's very spelling.
pub fn is_rename(from: Str, to: Str) -> Bool { unicode.name_key(from) != unicode.name_key(to) }

// Places are listed in this order, which also settles the suggestion's last tie.
pub fn sort_key(name: Str) -> Text { text_search.fold(unicode.trim(name)) }
