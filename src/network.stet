// The county's map of its sewers.
import server/store

// The county's own name for a manhole or a pipe. It has to fit in a URL's path as it is.
pub type AssetId = Text
  where is_asset_id(it), "must be 1 to 64 letters, digits or -_.: and start with a letter or digit"

fn is_asset_id(text: Str) -> Bool {
  first = text.bytes.first() else return false
  text.size <= 64
    and (first.is_letter() or first.is_digit())
    and text.bytes.all(byte => byte.is_letter() or byte.is_digit() or byte is '-' | '_' | '.' | ':')
}

// A line that a person wrote.
pub type Remark = Text where 1 <= it.char_count() <= 200

pub data Manhole { location: Remark? }

pub type Network { pub manholes: store.Table<Text, Manhole> = store.Table() }
pub Network is store.Tables
