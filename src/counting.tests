import ./house { bay_name }
import ./samples { house_with }

fn counted(card: Counting, openings: Str) -> Text {
  windows(card, house_with(openings))
    .map(window => window.map(bay => bay_name(bay)).join("+"))
    .join(" ")
}

const facade = "n1+n2+n3 n4 n6 e1 w1"

expect counted(:panes, facade) == "n1 n2 n3 n4 n6 e1 w1"
expect counted(:frames, facade) == "n1+n2+n3 n4 n6 e1 w1"
expect counted(:partitions, facade) == "n1+n2 n3 n4 n6 e1 w1"
expect counted(:neighbors, facade) == "n1+n2+n3+n4 n6 e1 w1"
expect counted(:rooms, facade) == "n1+n2+w1 n3+n4 n6+e1"
expect counted(each(Counting.all), "") == ""
