// A list of objects in two allocations. Claims see it as `items()`, and needn't know its layout.

import ./objects { Object }

type Entry { id: Int, kind: Int, first_value: Size }

// The objects' values are end to end in one list.
pub type ObjectList { entries: List<Entry> = [], values: List<Int> = [] }
  claim every j in 0..@entries.size {
    @entries[j].first_value <= @values.size
      and every i in 0..j { @entries[i].first_value <= @entries[j].first_value }
  }

pub spec fn ObjectList.items(self) -> [Object] {
  opaque

  claim result.size == @count()

  range_list(0, @entries.size).map(position => @item(position))
}

spec fn ObjectList.item(self, position: Int) -> Object {
  require 0 <= position < @entries.size

  entry = @entries[position]
  values = @values[entry.first_value..@first_value(position + 1)]
  Object { id: entry.id, kind: entry.kind, values }
}

pub spec fn in_order(objects: [Object]) -> Bool {
  every j in 0..objects.size {
    every i in 0..j { objects[i].id < objects[j].id }
  }
}

pub spec fn lookup(objects: [Object], id: Int) -> Object? {
  opaque

  claim if result is some(found) { found.id == id and objects.has(found) }
  claim if result is none {
    every object in objects { object.id != id }
  }

  if objects.find_where(object => object.id == id) is some(at) { objects[at] } else { none }
}

pub proof fn lookup_finds_each(objects: [Object]) {
  require in_order(objects)
  claim every object in objects { lookup(objects, object.id) == object }
}

pub fn ObjectList.new() -> ObjectList {
  claim result.items() == []

  ObjectList {}
}

pub fn ObjectList.with_capacity(count: Int, value_count: Int) -> ObjectList {
  require count >= 0, value_count >= 0
  claim result.items() == []

  var list = ObjectList {}
  list.entries.reserve(count)
  list.values.reserve(value_count)
  list
}

pub inline fn ObjectList.count(self) -> Size { @entries.size }

pub inline fn ObjectList.value_count(self) -> Size { @values.size }

pub inline fn ObjectList.at(self, position: Int) -> Object {
  require 0 <= position < @count()
  claim result == @items()[position]

  entry = @entries[position]
  values = @values[entry.first_value..@first_value(position + 1)]
  Object { id: entry.id, kind: entry.kind, values }
}

pub inline fn ObjectList.id_at(self, position: Int) -> Int {
  require 0 <= position < @count()
  claim result == @items()[position].id

  @entries[position].id
}

// Returns the position that an id has, or would have if it were added.
pub fn ObjectList.position_for(self, id: Int) -> Size {
  claim result <= @count()
  claim result == 0 or @items()[result - 1].id < id
  claim result == @count() or @items()[result].id >= id

  @entries.partition_point(entry => entry.id < id)
}

pub fn ObjectList.find(self, id: Int) -> Object? {
  claim if in_order(@items()) { result == lookup(@items(), id) }

  position = @position_for(id)
  if position < @count() and @id_at(position) == id { @at(position) } else { none }
}

pub fn ObjectList.push(edit self, object: Object) {
  claim @items() == (old self).items() + [object]

  @entries.push(Entry { id: object.id, kind: object.kind, first_value: @values.size })
  @values.extend(object.values)
}

pub fn ObjectList.extend(edit self, source: ObjectList, start: Int, end: Int) {
  require 0 <= start <= end <= source.count()
  claim @items() == (old self).items() + source.items()[start..end]

  spec kept = @entries.size
  shift = @values.size - source.first_value(start)
  for done, entry in source.entries[start..end] {
    invariant @entries.size == kept + done and @entries[..kept] == old @entries

    @entries.push(Entry { ..entry, first_value: entry.first_value + shift })
  }

  @values.extend(source.values[source.first_value(start)..source.first_value(end)])
  prove every i in kept..@entries.size { @item(i) == source.item(start + i - kept) }
}

inline fn ObjectList.first_value(self, position: Int) -> Size {
  if position < @count() { @entries[position].first_value } else { @values.size }
}
