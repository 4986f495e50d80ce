// The rules for `create clone`.
part of rules

fn cloning(project: Project) -> List<Rule> {
  claim are_fair(project, result)
  claim assign_nothing(result)
  claim every facts: Set<Fact> {
    if is_settled(result, facts) {
      every id in 0..project.blocks.size { clones_all(project, facts, id) }
    }
  }

  sprites = Set.of(project.blocks.map(block => block.sprite)).keys()
  by_key = sprites.group_by(sprite => sprite_key(sprite))
  var rules = List<Rule>()
  for id in 0..project.blocks.size {
    invariant every facts: Set<Fact> {
      if is_settled(rules, facts) {
        every done in 0..id { clones_all(project, facts, done) }
      }
    }

    rules += cloned_sprites(project, id, sprites, by_key)
      .map(sprite => rule(:cloned(sprite), [:reached(id)]))
  }

  rules
}

fn cloned_sprites(
  project: Project,
  id: BlockId,
  sprites: [Text?],
  by_key: Map<Text?, List<Text?>>,
) -> List<Text?> {
  proved require every sprite: Text? { sprites.has(sprite) == project.has_sprite(sprite) }
  proved require every key: Text?, sprite: Text? {
    (by_key.has(key) and by_key[key].has(sprite))
      == (sprites.has(sprite) and sprite_key(sprite) == key)
  }

  claim every sprite: Text? {
    result.has(sprite) == (sprites.has(sprite) and can_clone(project, id, sprite))
  }

  block = project.blocks[id]
  :clone(target) = block.action else return []
  :given(:exactly(name)) = target else return sprites
  key = unicode.name_key(name)
  named = by_key.get(key) else []
  if key == "myself" { return [block.sprite] + named }

  // Headings are optional, so a name that none of them has could be any sprite's.
  prove if named.first() is some(first) { project.has_sprite(first) and sprite_key(first) == key }
  if named.is_empty() { sprites } else { named }
}
