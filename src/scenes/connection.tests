// What any connection is told, and when it's closed.
import tasks
import server/scenarios { wait, write_bytes }
import ../main { with_server }
import ../replies { invite_hint }
import ../wire { receive, send }

test "a stranger can read the commands and the rules" with scenarios {
  with_server(() => {
    expect send("ann", "help").ends_with("rules, help, quit\n")
    expect send("ann", "rules").contains("1 to brick up a bay, 3 to open one, and 2 to")
  })
}

test "a mistake is explained, and the connection stays open until `quit`" with scenarios {
  with_server(() => {
    _ = send("ann", "join ann")
    expect send("ann", "dance").starts_with("! That isn't a command.")
    expect send("ann", "join ann bath") == "! You're already in a town.\n"
    expect send("ann", "") == ""

    reply = write_bytes("ann", "quit\n", 1s)
    expect reply.bytes() == "Goodbye.\n" and reply.is_closed()
  })
}

test "when many send lines at once, each gets every reply, in order" with scenarios {
  with_server(() => {
    lines = List.filled_by(30, index => "dismiss n{index}")
    replies = List.filled_by(30, index => "! No computer player here is called n{index}.\n")
    heard = tasks.map_index(100, i => send("v{i}", "join ann town{i}\n{lines.join("\n")}"))
    expect heard.all(text => text.ends_with(invite_hint + replies.join("")))
  })
}

test "a line that's too long closes the connection" with scenarios {
  with_server(() => {
    _ = receive("ann")
    expect send("ann", "x".repeat(300)) == "That line is too long. Goodbye.\n"
  })
}

test "a line can have 256 bytes and no more, whether it ends in LF or CRLF" with scenarios {
  with_server(() => {
    ending = each("\n", "\r\n")
    _ = receive("ann")
    longest = write_bytes("ann", "{"look".pad_end(256)}{ending}", 1s)
    expect longest.bytes() == "! First say `join NAME`.\n" and not longest.is_closed()

    too_long = write_bytes("ann", "{"look".pad_end(257)}{ending}", 1s)
    expect too_long.bytes() == "That line is too long. Goodbye.\n" and too_long.is_closed()
  })
}

test "a silent stranger is dropped, but a player may wait for friends" with scenarios {
  with_server(() => {
    _ = receive("stranger")
    _ = send("ann", "join ann")
    wait(11m)
    expect receive("stranger") == "You've been quiet for too long. Goodbye.\n"
    expect send("bob", "join bob").contains("In town: ann, bob.")
  })
}
