// The proofs that this browser keeps.
import json { Json }
import ./proofs { Proof }

pub data Shelved { key id: Text, proof: Proof }
pub Shelved is Json

// The proof that was changed most recently comes first.
pub data Shelf { items: List<Shelved> = [] }
pub Shelf is Json

pub fn Shelf.find(self, id: Str) -> Proof? { @items.first_where(item => item.id == id)?.proof }

pub fn Shelf.put(edit self, id: Str, proof: Proof) {
  // Saving one proof never loses another.
  claim every item in old @items { item.id == id or @items.has(item) }
  claim @items.first() == Shelved { id, proof }

  @remove(id)
  @items.insert(0, Shelved { id, proof })
}

pub fn Shelf.remove(edit self, id: Str) {
  // Deleting one proof never loses another.
  claim @items == (old @items).filter(item => item.id != id)

  @items.retain(item => item.id != id)
}

pub fn encode(shelf: Shelf) -> Text {
  json.encode_deep(shelf) catch _ { panic("a proof is never nested that deeply") }
}

pub fn decode(text: Str) -> Shelf? { json.try_decode<Shelf>(text) }
