"""Writes standings as NAME.csv, with teams named Team1, Team2 and so on. The scripts beside this import it."""


def write_standings(name, rows, columns=("group", "place", "rating")):
    """Each row has the cells that follow a team's name."""
    with open(f"{name}.csv", "w") as file:
        print("team", *columns, sep=",", file=file)
        for number, cells in enumerate(rows, 1):
            print(f"Team{number}", *cells, sep=",", file=file)


def write_groups(name, team_count, group_count, ratings=None):
    """Deals the teams into groups in turn. Unless `ratings` says otherwise, each is weaker than the last."""
    ratings = ratings or [2500 - team for team in range(team_count)]
    write_standings(
        name, [(f"G{team % group_count}", team // group_count + 1, ratings[team]) for team in range(team_count)]
    )


def write_open_tournament(name, team_count):
    """Writes standings with no groups, in which every team is in place 1."""
    write_standings(name, [("", 1, 2500 - number // 2) for number in range(1, team_count + 1)])
