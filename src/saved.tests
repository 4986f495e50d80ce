const hemi: [u8] = embed "../examples/hemi.json"
const ana: [u8] = embed "../examples/ana.sb3"

test "a file is told by its contents" {
  expect is_scratch_file(hemi) and is_scratch_file(ana) and is_scratch_file("\u{feff}\n \{")
  expect not is_scratch_file(each("", "when flag clicked", "// \{"))
}

test "a zip and a project.json are both read" {
  expect read_saved(ana).sprites.map(sprite => sprite.name) == ["Kiwi", "Tui"]
  saved = read_saved(hemi)
  expect saved.stage.variables.values() == [
    Variable { name: "score" },
    Variable { name: "timer", value: "12" },
    Variable { name: "door", value: "shut" },
    Variable { name: "wind", value: "3", is_slider: true },
  ]

  kea = saved.sprites[0]
  expect kea.roots.map(root => kea.blocks[root].opcode) == [
    "event_whenkeypressed",
    "event_whenbroadcastreceived",
    "event_whenflagclicked",
    "motion_xposition",
    "data_variable",
  ]
}

test "a slider is the variable of its monitor's sprite, or of any if that sprite is gone" {
  (owner, sliders) = each(("Kea", [true, false]), ("Weka", [true, true]))
  text = hemi.utf8_lossy()
    .replace(`"Rock","variables":{}`, `"Rock","variables":{"v-speed":["speed",1]}`)
    .replace(`"id":"v-wind"`, `"id":"v-speed"`)
    .replace(`"spriteName":null`, "\"spriteName\":\"{owner}\"")
  expect read_saved(text).sprites.map(sprite => sprite.variables["v-speed"].is_slider) == sliders
}

test "broken links and bad JSON are damage" {
  (good, bad) = each(
    (`"looks_say","next":null`, `"looks_say","next":"k7"`),
    (`"looks_say","next":null`, `"looks_say","next":"k6"`),
    (`"looks_say","next":null`, `"looks_say","next":"k4"`),
    (`"looks_say","next":null`, `"looks_say","next":"k9"`),
    (`"looks_say","next":null`, `"looks_say","next":"s2"`),
    (`[3,"k8",[10,""]]`, `[3,"k8","lost"]`),
    (`"k99":[12,"score","v-score",700,90]`, `"k99":{"opcode":"looks_show","next":"k99"}`),
    (`"k99"`, `"k1"`),
    (`"next":"k2"`, `"next":2`),
    (`"isStage":true`, `"isStage":false`),
    (`"targets"`, `"sprites"`),
    (`"3.0.0"}}`, `"3.0`),
  )
  expect read_saved(hemi.replace(good, bad)) fails Refusal.damaged(_)
}

test "each other file that can't be read has its own reason" {
  expect read_saved(ana[..ana.size - 1]) fails Refusal.damaged(_)
  expect read_saved(ana.replace("Kiwi", "Weka")) fails Refusal.damaged(_)
  expect read_saved(ana.replace("project.json", "sprite3.json")) fails Refusal.no_project
  expect read_saved(each("ScratchV02", `{"objName":"Stage"}`)) fails Refusal.older
}
