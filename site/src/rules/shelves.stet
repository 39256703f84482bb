// The proofs that this browser keeps.
import json { Json }
import ./proofs { Proof }

pub data Shelved { key id: Text, proof: Proof }
pub Shelved is Json

// The proof that was changed most recently comes first. `unreadable` has the stored text of each
// one that was damaged.
pub data Shelf { items: List<Shelved> = [], unreadable: List<Text> = [] }
pub Shelf is Json

pub fn Shelf.find(self, id: Str) -> Proof? { @items.first_where(item => item.id == id)?.proof }

pub fn Shelf.put(edit self, id: Str, proof: Proof) {
  // Saving one proof never loses another.
  claim every item in old @items { item.id == id or @items.has(item) }
  claim @unreadable == old @unreadable
  claim @items.first() == Shelved { id, proof }

  @remove(id)
  @items.insert(0, Shelved { id, proof })
}

pub fn Shelf.remove(edit self, id: Str) {
  // Deleting one proof never loses another.
  claim @items == (old @items).filter(item => item.id != id)
  claim @unreadable == old @unreadable

  @items.retain(item => item.id != id)
}

pub fn Shelf.discard(edit self, texts: [Text]) {
  claim @items == old @items
  claim @unreadable == (old @unreadable).filter(text => not texts.has(text))

  @unreadable.retain(text => not texts.has(text))
}

// Puts a proof after the others. If a different one has its id, it gets another, since saving
// either would otherwise replace both.
fn Shelf.append(edit self, take item: Shelved) {
  while @find(item.id) is some(known) {
    if known == item.proof { return }
    item.id += "+"
  }

  @items.push(item)
}

pub fn Shelf.append_all(edit self, other: Shelf) {
  for item in other.items { @append(item) }
  @unreadable.append(other.unreadable.filter(text => not @unreadable.has(text)))
}

pub fn encode(shelf: Shelf) -> Text {
  json.encode_deep(shelf) catch _ { panic("a proof is never nested that deeply") }
}
