// Works out what a line means when the host types it during a call. announcer.stet answers it.
import ./cards { Gift }
import ./naming

pub type Meaning =
  | present(Gift)
  | undo
  | undo_with_more  // such as "#undo bibs"
  | skipped         // a blank line or a comment
  | not_listed

const undo_command = "#undo"

// The gifts, by the names that call them.
pub type GiftIndex {
  pub readonly names: List<Text>,
  by_key: Map<Text, Gift>,

  // Gifts only share a key in a game that an earlier release saved. Those are here instead, by that
  // key and then by their old one.
  old_lookalikes: Map<Text, Map<Text, Gift>>,
}

pub fn GiftIndex.new(take names: List<Text>) -> GiftIndex {
  var by_key = Map<Text, Gift>(), old_lookalikes = Map<Text, Map<Text, Gift>>()
  for at, name in names {
    (gift, key) = (Gift(at), naming.lookalike_key(name))
    first = by_key.get_or_insert(key, gift)
    if first == gift { continue }

    edit alike = old_lookalikes.get_or_insert(key, Map())
    for one in [first, gift] { alike[naming.old_save_key(names[one])] = one }
  }

  for key, _ in old_lookalikes { _ = by_key.swap_remove(key) }
  GiftIndex { names, by_key, old_lookalikes }
}

pub fn meaning(line: [u8], gifts: GiftIndex) -> Meaning {
  text = naming.trim_line(line.utf8() else return :not_listed)
  key = naming.lookalike_key(text)

  // The host can always take a present back. In any other spelling a gift comes first, since one
  // may be named like "™#undo kit".
  if text != undo_command and gifts.called_by(text, key) is some(gift) { return :present(gift) }

  match key.strip_prefix(undo_command) {
    some("") => :undo
    some(_) => :undo_with_more
    none => if naming.is_skipped(text) { :skipped } else { :not_listed }
  }
}

fn GiftIndex.called_by(self, text: Str, key: Str) -> Gift? {
  gift = try (@by_key.get(key) else @old_lookalike(text, key))

  // A comment only calls a gift whose name is shown as one.
  if naming.is_skipped(text) and not naming.looks_like_comment(@names[gift]) { return none }
  gift
}

// Such a gift is called as it was when it was saved, with punctuation that has to match.
fn GiftIndex.old_lookalike(self, text: Str, key: Str) -> Gift? {
  alike = try @old_lookalikes.get(key)
  alike.get(naming.old_save_key(text))
}
