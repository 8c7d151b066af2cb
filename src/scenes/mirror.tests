// What `mirror` prints and refuses.
import server/scenarios { CommandResult, run_command }
import ../main { with_tool }

test "mirror lists the replies that meet each letter" with scenarios {
  with_tool(() => {
    expect run_command("mirror Um t") == CommandResult {
      stdout: """
        letter  two chimes  one chime
        U       U           C E I L O Q T W X Y
        M       S           B G H N O P Q R V X Z
        T       -           D E J K L P Q T U V W X

        """,
    }

    expect run_command("mirror").stdout.lines().size == 27
    expect run_command("mirror r2")
      == CommandResult { exit_code: 1, stderr: "glass: '2' isn't a letter from A to Z\n" }
  })
}

test "mirror passes over a space inside an argument" with scenarios {
  with_tool(() => {
    expect run_command("mirror 'Lot us'") == CommandResult {
      stdout: """
        letter  two chimes  one chime
        L       -           C G I N O S T U V X Y Z
        O       W           E F J L M Q R U X Y Z
        T       -           D E J K L P Q T U V W X
        U       U           C E I L O Q T W X Y
        S       M           A F H I J K L N R W Y Z

        """,
    }
  })
}
