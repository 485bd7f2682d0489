const header = "team,group,place,rating\n"

fn names(teams: [Team]) -> Text { teams.map(team => team.name).join(" ") }

fn problem(text: Str) -> Text {
  _ = seeded_teams(text) catch e { return e.message }
  "accepted"
}

test "teams are seeded by place, points, rating and then the file's order" {
  text = """
    team,group,place,points,rating
    E,A,2,9,2000
    C,A,1,6,1500
    D,B,1,6,1500
    B,C,1,6,1600
    A,D,1,6.5,1000
    """
  expect names(seeded_teams(text)) == "A B C D E"
  expect names(seeded_teams(text, last_place: 1)) == "A B C D"
}

test "a spreadsheet's file is read, whatever its separator, capitals and extra columns" {
  text = "\u{feff}Team; Wins;Group;Place;Rating\r\n Owls ;3;A;2;9\r\n;;;;\r\nFoxes;4;a;1;8\r\n"
  teams = seeded_teams(text)
  expect names(teams) == "Foxes Owls" and have_played(teams, 0, 1)
}

test "teams with no group have played only if either names the other" {
  text = "team,group,place,rating,played\nA,,1,0,c; D\nB,,2,0,\nC,,3,0,\nD,,4,0,\n"
  teams = seeded_teams(text, last_place: 3)
  expect have_played(teams, 0, 2) and have_played(teams, 2, 0)
  expect not have_played(teams, 0, 1) and not have_played(teams, 1, 2)
}

test "a mistake is reported with its line" {
  expect problem("team,place,rating\nA,1,1\nB,2,1") == "there's no group column"
  expect problem("{header}A,X,1,1") == "a bracket needs at least two teams"
  expect problem("{header}Owls,X,1,1\nOWLS,Y,1,1") == "line 3: OWLS is listed twice"
  expect problem("{header} ,X,1,1") == "line 2: the team has no name"
  expect problem("team,group,place,rating,played\nA,,1,0,Z")
    == "line 2: A played Z, who isn't listed"
}

expect problem("{header}A,X,{each("", "0", "1.5")},1")
  == "line 2: place must be a whole number, from 1 up"

expect problem("{header}A,X,1,{each("", "nan", "1e999")}") == "line 2: rating must be a number"

expect problem("{header}\"A{each("\x1b", "\n", "\t")}B\",X,1,1")
  == "line 2: team has a control character"

test "any rows are read or refused" (rows: Text) { _ = problem(header + rows) }
