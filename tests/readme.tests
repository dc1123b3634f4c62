// Callers copy README.md's examples, so those have to be the programs that are tested and proved.

const readme: Str = embed "../README.md"
const first: Str = embed "../demo/first.stet"
const fork: Str = embed "../demo/fork.stet"
const room: Str = embed "../demo/room.stet"

test "README.md shows each example as it is in demo/, from its import on" {
  (_, some(rest)) =
    each(first, fork, room).cut_text("import pagetable") else panic("it has the import")
  expect readme.contains("```stet\nimport kernel/pagetable{rest}```")
}
