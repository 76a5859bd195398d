// Outputs that would overwrite something, or can't be written. For real links, pipes and
// redirects, see test/outputs.py and test/shared_files.py.
import server/scenarios { CommandResult, main_host, read_file, run_command, write_file }
import ../main { gale, header, refusal, with_tool }

test "bad weather is reported before a mistyped folder" with scenarios {
  record = "{header}5,360,12,-30\n5,360.1,12,-30\n"
  with_tool(() => {
    expect run_command("- --birds 7 --out nope/huddle.svg", input: record)
      == refusal("in the weather, wind_from: must be from 0 to 360 degrees, on line 3")
  })
}

test "an output never replaces the weather" with scenarios {
  with_tool(() => {
    expect run_command("gale -n 7 --table ./gale") == refusal("--table would overwrite the weather")
    expect run_command("gale -n 7 -o gale") == refusal("--out would overwrite the weather")
    expect read_file("gale") == gale
  })
}

test "a mistyped folder for either output is reported before anything is printed or saved"
    with scenarios {
  (mistyped, other) = each(("--table", "-o"), ("--out", "--table"))
  with_tool(() => {
    write_file("old", "from an earlier run")
    expect run_command("gale -n 7{each("", " {other} old", " {other} new")} {mistyped} nope/file")
      == CommandResult { exit_code: 3, stderr: "huddle: \"nope/file\": no such file or folder\n" }

    expect read_file("old") == "from an earlier run" and read_file("new") is none
  })
}

test "one new file for both outputs is refused, and isn't made" with scenarios {
  with_tool(() => {
    expect run_command("gale -n 7 -o both --table {each("both", "./both")}")
      == refusal("--table would overwrite the picture")
    expect read_file("both") is none
    expect run_command("both --birds 7") == refusal("\"both\": no such file or folder")
  })
}

test "the table never replaces the picture, even on a disk that ignores case" with scenarios {
  with_tool(() => {
    main_host().edit_disk(disk => { disk.ignores_case = true })
    expect run_command("gale -n 7 -o both --table BOTH")
      == refusal("--table would overwrite the picture")
    expect read_file("both") == run_command("gale -n 7").stdout
  })
}

test "after two refusals, an old picture in a folder is still there to be replaced" with scenarios {
  with_tool(() => {
    write_file("w.csv", "{header}12,180,10,-25\n")
    write_file("pictures/old.svg", "old")
    expect run_command("w.csv --birds 5 --table ./w.csv")
      == refusal("--table would overwrite the weather")
    expect run_command("w.csv --birds 5 --out pictures")
      == CommandResult { exit_code: 3, stderr: "huddle: \"pictures\": it's a folder\n" }
    expect read_file("pictures/old.svg") == "old"

    result = run_command("w.csv --birds 5 --out pictures/old.svg --table ticks")
    expect result.exit_code == 0 and result.stderr.starts_with("5 birds, 72 ticks, 18 walks")
    expect read_file("pictures/old.svg") == run_command("w.csv --birds 5").stdout
    expect read_file("ticks") == """
      bird,inside_ticks,edge_ticks,walking_ticks,walks,heat_lost_kj
      1,0,61,11,3,126.2
      2,0,63,9,4,127.5
      3,0,63,9,3,124.3
      4,0,58,14,4,134.3
      5,0,60,12,4,137.8

      """
  })
}

test "an output in a folder that can't be entered isn't blamed on the input" with scenarios {
  with_tool(() => {
    write_file("private/other", "")
    main_host().edit_disk(disk => { disk.denied = ["private/out"] })
    expect run_command("gale -n 7 {each("--out", "--table")} private/out").exit_code == 3
  })
}

test "whichever call the disk fails, it exits with 3 or saves both outputs whole" with scenarios {
  with_tool(() => {
    record = "{header}2,0,16,-22\n"
    picture = run_command("- -n 2 --table whole", input: record).stdout
    write_file("picture", "old")
    write_file("ticks", "old")

    // The last of these is past the run's last call.
    call = each(0..=60)
    main_host().edit_disk(disk => { disk.failing_calls = [call] })
    exit_code = run_command("- -n 2 -o picture --table ticks", input: record).exit_code
    main_host().edit_disk(disk => { disk.failing_calls = [] })
    if exit_code != 3 or call == 60 {
      expect exit_code == 0
      expect read_file("picture") == picture and read_file("ticks") == read_file("whole")
    }
  })
}
