// The whole table for each of several runs with --in-minutes.
import server/scenarios
import ../main { table_for, with_tool }

test "in a calm, each bird spends all its minutes in one way" with scenarios {
  with_tool(() => {
    expect table_for("-n 7 --in-minutes", "90,0,0,-20\n") == """
      1,90,0,0,0,187.9
      2,0,90,0,0,344.5
      3,0,90,0,0,344.5
      4,0,90,0,0,344.5
      5,0,90,0,0,344.5
      6,0,90,0,0,344.5
      7,0,90,0,0,344.5
      """
  })
}

test "three birds' times are rounded to whole minutes" with scenarios {
  with_tool(() => {
    expect table_for("-n 3 --in-minutes", "20,270,15,-25\n") == """
      1,0,14,6,9,311.6
      2,0,14,6,10,311.6
      3,0,14,6,9,308.2
      """
  })
}

test "eight birds' table, in ticks and in minutes" with scenarios {
  with_tool(() => {
    rising_gale = "40,270,14,-25\n38,300,22,-33\n"
    expect table_for("-n 8", rising_gale) == """
      1,17,398,53,12,843.5
      2,0,404,64,11,907.6
      3,0,408,60,10,890.8
      4,0,414,54,12,867.1
      5,4,403,61,11,904.4
      6,0,410,58,13,851.1
      7,0,419,49,11,841.1
      8,0,414,54,13,880.0
      """

    expect table_for("-n 8 --in-minutes", rising_gale) == """
      1,3,66,9,12,843.5
      2,0,67,11,11,907.6
      3,0,68,10,10,890.8
      4,0,69,9,12,867.1
      5,1,67,10,11,904.4
      6,0,68,10,13,851.1
      7,0,70,8,11,841.1
      8,0,69,9,13,880.0
      """
  })
}

test "in minutes, a bird with a short walk may show no time walking" with scenarios {
  with_tool(() => {
    expect table_for("--birds 14 --in-minutes", "12,20,14,-30\n") == """
      1,8,4,0,0,58.7
      2,5,6,1,1,96.8
      3,0,11,1,1,125.1
      4,2,10,0,0,72.9
      5,0,11,1,1,112.8
      6,8,4,0,0,36.4
      7,0,12,0,1,96.2
      8,0,11,1,1,114.9
      9,0,11,1,1,113.7
      10,5,6,1,1,83.4
      11,0,12,0,0,92.8
      12,0,11,1,2,124.2
      13,0,12,0,0,93.6
      14,2,9,1,1,109.9
      """
  })
}

test "the table can be in minutes with several walkers" with scenarios {
  with_tool(() => {
    expect table_for("-n 9 --walkers 3 --in-minutes", "40,240,16,-25\n") == """
      1,3,27,10,13,425.7
      2,0,30,10,12,433.2
      3,0,28,12,14,453.4
      4,0,29,11,12,434.9
      5,0,31,9,15,447.0
      6,0,28,12,13,454.7
      7,0,32,8,14,450.9
      8,0,30,10,12,439.9
      9,0,27,13,15,483.3
      """
  })
}

test "31 days of minutes are written as plain digits" with scenarios {
  with_tool(() => {
    expect table_for("-n 1 --in-minutes", "44640,0,0,-10\n") == "1,0,44640,0,0,205701.1"
  })
}
