// Which names match, of teachers and substitutes alike.
import unicode
import ./access { Accounts, Viewer }
import ./account
import ./state { State }

// Names have the same key if they differ only in case and extra spaces. Turkish has rules of its
// own for ı and İ, which this doesn't follow.
pub fn key_of(name: Str) -> Text { unicode.words(unicode.name_key(name)).join(" ") }

// The address of each substitute whose name matches another's, by id. Only the office gets any.
pub fn namesakes(db: State, accounts: Accounts, viewer: Viewer) -> Map<Text, Text> {
  claim viewer.is_office or result.size == 0

  var by_name = Map<Text, List<(Text, Text)>>()
  for member in accounts.substitutes(viewer, db) {
    by_name.get_or_insert(key_of(account.name_of(db, member.id)), []).push((member.id, member.name))
  }

  var addresses = Map<Text, Text>()
  for _, alike in by_name {
    if alike.size == 1 { continue }
    for (id, email) in alike { addresses[id] = email }
  }

  addresses
}

expect key_of(" mr.  reed") == key_of("Mr. Reed")
expect key_of("MME\u{a0}ÉTIENNE\t") == key_of("Mme Étienne")
expect key_of("Ann Ely") != key_of("Anne Ly")
expect key_of("Yılmaz") != key_of("YILMAZ") and key_of("İnce") != key_of("ince")
