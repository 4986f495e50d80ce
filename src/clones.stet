// The rules for `create clone`.
part of rules

fn cloning(project: Project) -> List<Rule> {
  claim are_fair(project, result)
  claim assign_nothing(result)
  claim every facts: Set<Fact> {
    if is_settled(result, facts) {
      every id in 0..project.blocks.size { clones_all(project, facts, id) }
    }
  }

  sprites = project.sprites()
  by_key = sprites.group_by(sprite => sprite_key(sprite))
  var rules = List<Rule>()
  for id in 0..project.blocks.size {
    invariant every facts: Set<Fact> {
      if is_settled(rules, facts) {
        every done in 0..id { clones_all(project, facts, done) }
      }
    }

    rules += cloned_sprites(project, id, sprites, by_key)
      .map(sprite => rule(:cloned(sprite), [:reached(id)]))
  }

  rules
}

// A clone's own variable starts as its parent's is. While every clone is made after that's set, a
// `set` in any of them means that they're all set, just as if they shared it. But once one is made
// sooner, no `set` in another script can be relied on.
fn inheriting(project: Project, candidates: Candidates) -> List<Rule> {
  proved require has_each_variable(project, candidates)
  claim are_fair(project, result)
  claim assign_nothing(result)

  own = read_and_assigned(project, candidates).group_by(variable => owner(variable))
  if own.keys().all(sprite => sprite is none) { return [] }
  sprites = project.sprites()
  by_key = sprites.group_by(sprite => sprite_key(sprite))
  var rules = List<Rule>()
  for id, block in project.blocks {
    if block.action is :start(:clone | :message(_)) and block.sprite is not none {
      variables = own.get(block.sprite) else continue
      rules += variables.map(key => rule(:starts_unset(id, key), [:cloned_unset(key)]))
    }

    for sprite in cloned_sprites(project, id, sprites, by_key) {
      if sprite is none { continue }
      variables = own.get(sprite) else continue
      rules += variables
        .filter(key => not project.is_set_before(id, key))
        .map(key => rule(:cloned_unset(key), [:reached(id), :starts_unset(block.script, key)]))
    }
  }

  rules
}

fn is_own(block: Block, variable: Str) -> Bool {
  block.sprite is not none and owner(variable) == block.sprite
}

fn cloned_sprites(
  project: Project,
  id: BlockId,
  sprites: [Text?],
  by_key: Map<Text?, List<Text?>>,
) -> List<Text?> {
  proved require every sprite: Text? { sprites.has(sprite) == project.has_sprite(sprite) }
  proved require every key: Text?, sprite: Text? {
    (by_key.has(key) and by_key[key].has(sprite))
      == (sprites.has(sprite) and sprite_key(sprite) == key)
  }

  claim every sprite: Text? {
    result.has(sprite) == (sprites.has(sprite) and can_clone(project, id, sprite))
  }

  block = project.blocks[id]
  :clone(target) = block.action else return []
  :given(:exactly(name)) = target else return sprites
  key = unicode.name_key(name)
  named = by_key.get(key) else []
  if key == "myself" { return [block.sprite] + named }

  // Headings are optional, so a name that none of them has could be any sprite's.
  prove if named.first() is some(first) { project.has_sprite(first) and sprite_key(first) == key }
  if named.is_empty() { sprites } else { named }
}
