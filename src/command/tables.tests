// The whole table for each of several short runs, and then for two files of untidy weather. A
// change to how birds move shows up here.
import server/scenarios { read_file, run_command }
import ../main {
  easing_gale, five_minutes, header, header_with_notes, table_for, turning_gale, with_tool,
}

test "seven birds with one walker" with scenarios {
  with_tool(() => {
    expect table_for("--birds 7 --walkers 1", five_minutes) == """
      1,16,14,0,0,26.2
      2,0,26,4,1,60.2
      3,0,30,0,0,53.4
      4,0,25,5,1,58.1
      5,0,30,0,0,37.2
      6,0,25,5,1,64.9
      7,0,30,0,0,46.1
      """
  })
}

test "seven birds with two walkers" with scenarios {
  with_tool(() => {
    expect table_for("--birds 7 --walkers 2", five_minutes) == """
      1,16,13,1,1,35.9
      2,0,26,4,1,56.5
      3,0,27,3,1,57.2
      4,0,23,7,2,62.0
      5,0,30,0,0,41.2
      6,0,25,5,1,62.2
      7,0,25,5,1,49.9
      """
  })
}

test "of two birds, one has to stand while the other walks" with scenarios {
  with_tool(() => {
    expect table_for("--birds 2 --walkers 2", five_minutes) == """
      1,0,21,9,3,91.3
      2,0,19,11,4,90.2
      """
  })
}

test "there may be more walkers allowed than there are birds" with scenarios {
  with_tool(() => {
    expect table_for("--birds 19 --walkers 100", turning_gale) == """
      1,40,119,33,4,250.2
      2,28,112,52,6,279.0
      3,46,114,32,4,231.9
      4,24,131,37,4,286.9
      5,63,94,35,4,229.8
      6,32,107,53,6,307.0
      7,32,125,35,4,269.6
      8,14,146,32,4,306.1
      9,14,135,43,5,306.8
      10,26,133,33,4,257.2
      11,34,101,57,6,279.6
      12,38,119,35,4,252.4
      13,14,136,42,6,296.8
      14,14,135,43,5,310.8
      15,24,123,45,6,299.6
      16,32,107,53,6,285.6
      17,26,129,37,5,282.5
      18,14,135,43,5,324.1
      19,48,109,35,4,245.6
      """
  })
}

test "sixteen birds with four walkers, of whom those with four neighbors give way" with scenarios {
  with_tool(() => {
    expect table_for("--birds 16 --walkers 4", "15,270,12,-35\n5,180,8,-30\n") == """
      1,43,56,21,3,144.3
      2,30,72,18,3,183.3
      3,31,64,25,4,193.8
      4,38,61,21,3,152.0
      5,22,78,20,3,170.5
      6,5,75,40,5,212.5
      7,15,86,19,3,164.5
      8,4,98,18,3,183.4
      9,12,83,25,4,189.6
      10,15,82,23,3,165.2
      11,4,88,28,5,209.9
      12,22,78,20,3,166.5
      13,22,82,16,4,170.9
      14,8,85,27,4,196.8
      15,0,94,26,4,191.0
      16,7,84,29,4,192.0
      """
  })
}

test "eleven birds with two walkers, in nearly still air that turns and then freshens"
    with scenarios {
  weather_rows = "40,270,0.05,-60\n40,90,0.05,-60\n40,90,6,-60\n"
  with_tool(() => {
    expect table_for("--birds 11 --walkers 2", weather_rows) == """
      1,488,195,37,7,741.3
      2,0,682,38,8,965.3
      3,0,675,45,9,950.5
      4,5,678,37,7,961.3
      5,445,229,46,9,810.1
      6,0,679,41,8,1014.4
      7,0,670,50,9,958.1
      8,0,670,50,10,1122.8
      9,0,666,54,11,1074.1
      10,0,669,51,10,1026.6
      11,0,668,52,10,1016.8
      """
    expect run_command("- --birds 11 --walkers 2", input: header + weather_rows).stderr
      .contains("Heat lost in all: 107%")
  })
}

test "auto gives 51 birds three walkers" with scenarios {
  with_tool(() => {
    expect table_for("--birds 51 --walkers auto", easing_gale) == """
      1,120,63,9,1,131.2
      2,115,71,6,1,155.3
      3,108,77,7,1,150.0
      4,92,90,10,1,192.4
      5,170,22,0,0,89.6
      6,126,54,12,1,128.1
      7,171,21,0,0,90.2
      8,89,80,23,2,218.5
      9,51,127,14,1,230.9
      10,103,89,0,0,134.8
      11,65,120,7,1,190.7
      12,192,0,0,0,80.1
      13,157,35,0,0,111.9
      14,32,137,23,2,261.5
      15,68,99,25,2,218.4
      16,48,121,23,3,253.2
      17,178,14,0,0,83.3
      18,106,75,11,1,163.0
      19,192,0,0,0,80.1
      20,44,136,12,1,228.7
      21,50,118,24,2,243.0
      22,123,55,14,1,183.6
      23,71,93,28,2,216.3
      24,60,118,14,1,206.2
      25,96,76,20,2,180.4
      26,42,141,9,1,222.0
      27,192,0,0,0,80.1
      28,0,176,16,2,279.4
      29,166,26,0,0,87.8
      30,13,166,13,1,205.4
      31,124,68,0,0,114.4
      32,138,41,13,1,157.5
      33,41,139,12,1,209.3
      34,46,132,14,1,211.5
      35,93,99,0,0,118.1
      36,0,179,13,2,318.7
      37,161,31,0,0,105.1
      38,41,143,8,1,239.0
      39,86,93,13,1,181.5
      40,53,130,9,1,209.5
      41,92,92,8,1,180.4
      42,145,47,0,0,115.1
      43,1,178,13,1,265.6
      44,147,32,13,1,143.1
      45,130,54,8,1,174.0
      46,46,132,14,2,222.1
      47,124,61,7,1,178.9
      48,11,158,23,3,305.8
      49,0,164,28,2,277.6
      50,112,69,11,2,189.8
      51,130,62,0,0,123.9
      """
  })
}

test "a cell may be quoted within one line" with scenarios {
  rows = "10,270,8,-35,\"snow, 2\"\" deep\"\n10,90,12,-30,\"\"\"\"\n"
  with_tool(() => {
    result = run_command("- -n 12 -o picture --table ticks", input: header_with_notes + rows)
    expect result.exit_code == 0 and read_file("ticks") == """
      bird,inside_ticks,edge_ticks,walking_ticks,walks,heat_lost_kj
      1,40,80,0,0,119.6
      2,0,102,18,3,180.1
      3,0,120,0,0,135.8
      4,0,106,14,2,185.6
      5,50,70,0,0,84.7
      6,0,107,13,3,193.3
      7,0,109,11,2,177.8
      8,0,111,9,2,209.9
      9,39,74,7,1,139.7
      10,0,120,0,0,146.6
      11,6,96,18,4,207.5
      12,0,103,17,3,190.9

      """
  })
}

test "a station's untidy export is run, with its columns in any order" with scenarios {
  export = "\u{feff}time,temperature,flag,wind_speed,flag,wind_from,minutes\r\n"
    + "03:00, -31.5 ,a,14.5,b,360,8\r\n\r\n03:08,-28,,\"9\",,45,7\r\n"
  with_tool(() => {
    result =
      run_command("- --birds 9 --follow 9 --speed 0.5 -o picture --table ticks", input: export)
    expect result.exit_code == 0
    expect result.stderr.contains("Evenness of heat lost: 95% (76% if nobody moved)")
    expect read_file("ticks") == """
      bird,inside_ticks,edge_ticks,walking_ticks,walks,heat_lost_kj
      1,20,61,9,2,128.5
      2,0,81,9,2,147.9
      3,0,77,13,3,151.2
      4,0,78,12,2,147.7
      5,10,76,4,1,120.8
      6,5,79,6,1,126.3
      7,0,83,7,1,139.9
      8,5,74,11,2,144.8
      9,0,82,8,2,159.5

      """
  })
}
