#!/usr/bin/env python3
# Runs the built program, $PROGRAM, on zips that Python makes: a whole club's, and hostile ones.
import json, os, random, subprocess, time, zipfile

random.seed(1)


def project(blocks, variables={}, sprite="Kea"):
    stage = {"isStage": True, "name": "Stage", "variables": variables, "blocks": {}}
    return json.dumps({"targets": [stage, {"isStage": False, "name": sprite, "blocks": blocks}]})


def save(name, text, sound=b"", method=zipfile.ZIP_DEFLATED, level=6):
    with zipfile.ZipFile(name, "w") as archive:
        archive.writestr("sound.wav", sound, zipfile.ZIP_STORED)
        archive.writestr("project.json", text, method, level)


def expect(args, code, said, times=1):
    result = subprocess.run([os.environ["PROGRAM"], *args], capture_output=True, text=True)
    output = result.stdout + result.stderr
    assert (result.returncode, output.count(said)) == (code, times), (args, output[:500])
    return result.stdout


def flag(next):
    return {"opcode": "event_whenflagclicked", "topLevel": True, "next": next}


def receiver(message, next=None):
    fields = {"BROADCAST_OPTION": [message, None]}
    return {"opcode": "event_whenbroadcastreceived", "topLevel": True, "fields": fields, "next": next}


def sender(message, next=None):
    inputs = {"BROADCAST_INPUT": [1, [11, message, None]]}
    return {"opcode": "event_broadcast", "inputs": inputs, "next": next}


# A green flag, and then blocks that each link to the next in the way that `make` says.
def chain(count, make):
    blocks = {str(i): make(str(i + 1) if i + 1 < count else None) for i in range(count)}
    return {"top": flag("0"), **blocks}


# 50 scripts of 10 blocks, which send messages and change variables.
def game():
    blocks = {}
    for script in range(50):
        first = f"{script}.1"
        blocks[f"{script}.0"] = flag(first) if script < 5 else receiver(f"m{script % 20}", first)
        for step in range(1, 10):
            next = f"{script}.{step + 1}" if step < 9 else None
            variable = f"v{random.randrange(10)}"
            blocks[f"{script}.{step}"] = sender(f"m{random.randrange(19)}", next) if step % 4 == 0 else {
                "opcode": random.choice(["data_setvariableto", "data_changevariableby"]),
                "fields": {"VARIABLE": [variable, variable]},
                "inputs": {"VALUE": [1, [10, str(random.randrange(-2, 9))]]},
                "next": next,
            }
    return project(blocks, {f"v{i}": [f"v{i}", i] for i in range(10)})


club = [f"child{i}.sb3" for i in range(20)]
sound = random.randbytes(10_000_000)
for name in club:
    save(name, game(), sound)
start = time.monotonic()
expect(club, 1, 'Nobody sends the message "m19".', 20)
assert time.monotonic() - start < 5
for name in club:
    os.remove(name)

# However zlib packs a project, it reads the same.
text = game()
save("stored.sb3", text, method=zipfile.ZIP_STORED)
shown = expect(["--show", "stored.sb3"], 0, "sprite Kea")
for level in range(10):
    save("packed.sb3", text, level=level)
    assert expect(["--show", "packed.sb3"], 0, "sprite Kea") == shown

limit = 20 * 1024 * 1024
move = {"opcode": "motion_movesteps", "inputs": {"STEPS": [1, [4, "10"]]}, "parent": "x" * 100}
largest = project(chain(100_000, lambda next: {**move, "next": next})).ljust(limit)
for size, code, said in [(limit, 0, "Ka pai!"), (limit + 1, 2, "over 20 MB")]:
    save("large.sb3", largest.ljust(size))
    with open("large.json", "w") as file:
        file.write(largest.ljust(size))
    expect(["large.sb3", "large.json"], code, said, 2)

loops = chain(100_000, lambda next: {"opcode": "control_forever", "inputs": {"SUBSTACK": [2, next]}})
sums = chain(100_000, lambda next: {"opcode": "operator_round", "inputs": {"NUM": [2, next]}})
sums["top"] = {"opcode": "looks_say", "topLevel": True, "inputs": {"MESSAGE": [2, "0"]}}
shows = chain(20_000, lambda next: {"opcode": "looks_show", "next": next})
long_names = {"top": flag("0"), "0": sender("a" * 300_000), "1": receiver("b" * 300_000)}
save("good.sb3", project({"top": flag(None)}))
for text, said in [
    (project(loops), "too many blocks inside each other"),
    (project(shows, sprite="k" * 1_000_000), "too much time or memory"),
    (project(long_names), "too much time or memory"),
    (project(sums), "too many blocks inside each other"),
    ('{"targets":' + "[" * 5_000_000 + "]" * 5_000_000 + "}", "damaged"),
]:
    save("hostile.sb3", text)
    assert "good.sb3: Ka pai!" in expect(["hostile.sb3", "good.sb3"], 2, said)
