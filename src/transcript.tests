import ./saved { read_saved }

const hemi: [u8] = embed "../examples/hemi.json"

fn shown(contents: [u8]) -> Text { transcribe(read_saved(contents)).text() }

test "a project is written out in order, without its comments and lone reporters" {
  expect shown(hemi) == """
    stage

    variable [timer v] starts at (12)
    variable [door v] starts at [shut]
    variable [wind v] starts at (3)
    variable [wind v] is a slider

    when green flag clicked
    set [timer v] to (30)
    repeat until <(timer :: variables) = (0)>
      wait (1) seconds
      change [timer v] by (-1)
    end
    stop [all v]

    sprite Kea

    variable [speed v] is for this sprite only
    variable [speed v] starts at (5)

    when green flag clicked
    forever
      if <touching [edge v]?> then
        set [door v] to [open]
      else
        move (speed) steps
      end
    end

    when I receive [go v]
    say (join [Score: ] (score))

    when [space v] key pressed
    create clone of [myself v]
    if <> then
    end
    broadcast [go v]

    sprite Rock

    """
}

test "a block that would be dropped or guessed at is damage" {
  (good, bad) = each(
    (`"control_if_else"`, `"control_if"`),
    (`"control_forever"`, `"looks_show"`),
    (`"motion_movesteps"`, `"event_whenflagclicked"`),
    (`"motion_movesteps"`, `"motion_turnleft"`),
    (`"looks_say"`, `"operator_length"`),
    (`"operator_join"`, `"looks_show"`),
    (`"STOP_OPTION"`, `"OPTION"`),
    (`"control_if","next":"k4"`, `"control_if","next":null`),
    (`[3,"k8",[10,""]]`, `[3,[10,""],"k8"]`),
    (`"event_whenkeypressed"`, `"motion_xposition"`),
  )
  expect shown(hemi.replace(good, bad)) fails Refusal.damaged(_)
}

test "My Blocks and unknown extensions are refused by name" {
  known = each("looks_say", "event_whenkeypressed", "operator_join")
  expect shown(hemi.replace(known, "procedures_call")) fails Refusal.my_blocks("Kea")
  expect shown(hemi.replace(known, "ev3_beep")) fails Refusal.unknown_block("Kea", "ev3_beep")
}

test "a variable is found by its id, then by its name, and is otherwise the sprite's own" {
  speed = `[12,"speed","v-speed"]`
  expect shown(hemi.replace(speed, each(`[12,"old","v-speed"]`, `[12,"speed","old"]`)))
    == shown(hemi)
  expect shown(hemi.replace(speed, `[12,"wind","old"]`)) == shown(hemi).replace("(speed)", "(wind)")
  expect shown(hemi.replace(speed, `[12,"lost","old"]`))
    .contains("(5)\nvariable [lost v] is for this sprite only\n")
}

test "names that text would confuse, and line breaks, are refused" {
  (good, bad) = each(
    (`["wind",3]`, `["door ",3]`),
    (`["speed","5"]`, `["door","5"]`),
    (`"timer","v-timer"`, `"lost","lost"`),
    (`"open"`, `"open\nstop [all v]"`),
    (`"Rock"`, `"Rock // roll"`),
    (`"Rock"`, `"Kea "`),
    (`["wind",3]`, `["wind",3,true]`),
    (`[11,"go","m-go"]`, `[11,"go ","m-other"]`),
    (`"shut"`, `"Score:\u00a0"`),
  )
  text = hemi.replace(good, bad).replace(`"speed","v-speed"`, `"lost","lost"`)
  expect shown(text) fails Refusal.unsayable(_, _)
}

test "odd spaces and cases are kept plain if nothing is confused by that" {
  (good, odd) = each((`"Rock"`, `" Rock"`), (`"go"`, `"go\t"`), (`"door"`, `"door "`))
  expect shown(hemi.replace(good, odd)) == shown(hemi)
  expect shown(hemi.replace(`[11,"go","m-go"]`, `[11,"GO","m-other"]`)).contains("[GO v]")
}
