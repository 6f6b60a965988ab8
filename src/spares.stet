// Buffers that are free to be used again. Each core has its own heap, and keeps the memory that it
// once needed. So buffers that were dropped and made afresh would come to take room in every heap.

pub data Spares<T> { items: List<T> = [] }

pub fn Spares.take_one(edit self) -> T? { @items.pop() }
pub fn Spares.put_back(edit self, take item: T) { @items.push(item) }
