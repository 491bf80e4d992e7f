// These tests, and those in watching/, run the real main on a simulated machine. Here it starts and
// stops.
import unix
import server/scenarios { CommandResult, run_command, write_file }
import ./samples { bracket, chute, shop_file, stepped_shop_file }
import ./watching/scene { as_programmer, drop_in, files, start_watcher, text_of }

pub const arguments = "--shop shop.json drop"

pub fn in_shop(scene: fn()) {
  scenarios.run(main, autostart: false, files: [("shop.json", shop_file().bytes)], () => {
    as_programmer(() => io.make_folders("drop"))
    scene()
  })
}

test "a shop file that's missing or wrong stops the start, and so does a missing folder"
    with scenarios {
  in_shop(() => {
    expect run_command("--shop x drop")
      == CommandResult { exit_code: 2, stderr: "crownwatch: \"x\": no such file or folder\n" }
    expect run_command("--shop shop.json x")
      == CommandResult { exit_code: 2, stderr: "crownwatch: \"x\": no such file or folder\n" }

    write_file("bad.json", shop_file().replace("450", "0"))
    result = run_command("--shop bad.json drop")
    expect result.exit_code == 2 and result.stderr.contains("must be 1 to 10000")
  })
}

test "it won't start without a shop file" with scenarios {
  in_shop(() => {
    expect run_command("drop")
      == CommandResult { exit_code: 2, stderr: "crownwatch: --shop is needed (see --help)\n" }
  })
}

test "a number may be in quotes, in the shop file or a program, unless it's a tensile strength"
    with scenarios {
  in_shop(() => {
    write_file("bad.json", shop_file().replace(`"tensile_mpa": 450`, `"tensile_mpa": "450"`))
    result = run_command("--shop bad.json drop")
    expect result.exit_code == 2 and result.stderr.contains("tensile_mpa")
    expect result.stderr.contains("must be a whole number")

    quoted_shop = shop_file().replace(`"max_t_per_m": 120`, `"max_t_per_m": "120"`)
    quoted_bracket = bracket.replace("2500", `"2500"`)
    expect quoted_shop != shop_file() and quoted_bracket != bracket
    write_file("shop.json", quoted_shop)
    drop_in("a.bend", quoted_bracket)
    _ = start_watcher()
    values = text_of("a.bend.crowning.json")
    expect values.contains(`"crowning_mm": 0.367`) and values.contains(`"crowning_mm": 0.059`)
  })
}

const factors = `{ "bottom": 4, "coin": 8, "hem": 0.9 }`
const flat_die = `"max_t_per_m": 80, "methods": ["hem"]`
const v24_methods = `["air", "bottom"]`

test "a mistake in the factors, the methods or an opening stops the start, and is named"
    with scenarios {
  in_shop(() => {
    no_opening = "opening_mm is needed, unless the die is made for hemming alone"
    (from, to, message) = each(
      (`"coin": 8`, `"coin": 0.99`, `"factors.coin": must be 1 to 20`),
      (`"bottom": 4`, `"bottom": 20.01`, `"factors.bottom": must be 1 to 20`),
      (`"hem": 0.9`, `"hem": 5.01`, `"factors.hem": must be 0.1 to 5`),
      (`"hem": 0.9`, `"hem": 0.09`, `"factors.hem": must be 0.1 to 5`),
      (`"hem": 0.9`, `"hem": 0.905`, `"factors.hem": must have at most 2 digits after the point`),
      (`"coin": 8`, `"coin": null`, `"factors.coin": is null`),
      (
        `"coin": 8`,
        `"coin": 8, "air": 1`,
        `"factors.air": line 10: the name at column 40 isn't allowed here`,
      ),
      (v24_methods, "[]", `"dies.V24.methods": must have at least one method`),
      (v24_methods, `["air", "air"]`, `"dies.V24.methods": must not repeat a method`),
      (v24_methods, `["emboss"]`, `"dies.V24.methods[0]": must be air, bottom, coin or hem`),
      (v24_methods, "null", `"dies.V24.methods": is null`),
      (
        `100, "methods": ["hem"]`,
        `100, "methods": ["hem", "air", "hem"]`,
        `"punches.flat.methods": must not repeat a method`,
      ),
      (flat_die, `"max_t_per_m": 80, "methods": ["air", "hem"]`, "\"dies.flat\": {no_opening}"),
      (flat_die, `"opening_mm": null, ` + flat_die, `"dies.*.opening_mm, line 24": is null`),
      (`"opening_mm": 50, `, "", "\"dies.V50\": {no_opening}"),
    )
    write_file("shop.json", shop_file().replace(from, to))
    drop_in("a.bend", chute)
    expect run_command(arguments)
      == CommandResult { exit_code: 2, stderr: "crownwatch: shop.json: {message}\n" }
    expect files() == ["a.bend"]
  })
}

test "it starts with a factor at either end of its range or with none, and with a hemming die's opening"
    with scenarios {
  in_shop(() => {
    (from, to) = each(
      (factors, `{ "bottom": 1, "coin": 1, "hem": 0.1 }`),
      (factors, `{ "bottom": 20, "coin": 20, "hem": 5 }`),
      (factors, `{}`),
      (flat_die, `"opening_mm": 8, ` + flat_die),
    )
    expect shop_file().contains(from)
    write_file("shop.json", shop_file().replace(from, to))
    drop_in("a.bend", bracket)
    _ = start_watcher()
    expect files() == ["a.bend", "a.bend.crowning.json"]
  })
}

test "a bad step stops the start, and is named" with scenarios {
  in_shop(() => {
    field = `"machine.crowning.step_mm"`
    (contents, message) = each(
      (stepped_shop_file("0"), "{field}: must be 0.001 to 1"),
      (stepped_shop_file("-0.05"), "{field}: must be 0.001 to 1"),
      (stepped_shop_file("0.0005"), "{field}: must have at most 3 digits after the point"),
      (stepped_shop_file("1.001"), "{field}: must be 0.001 to 1"),
      (stepped_shop_file("null"), "{field}: is null"),
      (
        stepped_shop_file("1").replace(`"min_mm": 0`, `"min_mm": 0.1`),
        `"machine.crowning": no multiple of step_mm is between min_mm and max_mm`,
      ),
    )
    write_file("shop.json", contents)
    drop_in("a.bend", chute)
    drop_in("b.bend", bracket)
    expect run_command(arguments)
      == CommandResult { exit_code: 2, stderr: "crownwatch: shop.json: {message}\n" }
    expect files() == ["a.bend", "b.bend"]
  })
}

test "a second watcher refuses to start" with scenarios {
  in_shop(() => {
    _ = start_watcher()
    message = "crownwatch: drop is locked, perhaps because another watcher is using it\n"
    expect run_command(arguments) == CommandResult { exit_code: 2, stderr: message }
  })
}

test "an idle watcher ends by the signal that it gets, and logs nothing more" with scenarios {
  in_shop(() => {
    process = start_watcher()
    (signal, number) = each((unix.SignalKind.hup, 1), (:int, 2), (:term, 15))
    process.signal(signal)
    expect process.wait_for_exit(1s) == 128 + number
    expect process.stderr() == "watching drop\n"
  })
}

test "the watcher stops if its folder is moved away" with scenarios {
  in_shop(() => {
    process = start_watcher()
    as_programmer(() => io.rename("drop", "elsewhere"))
    expect process.wait_for_exit(1m) == 1
  })
}

test "the watcher stops if another folder takes the place of its own" with scenarios {
  in_shop(() => {
    process = start_watcher()
    as_programmer(() => {
      io.remove("drop")
      io.make_folders("drop")
    })

    expect process.wait_for_exit(1m) == 1
  })
}
