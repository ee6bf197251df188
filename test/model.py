"""A model in exact fractions, and random tournaments on which to compare the program with it."""
import json
import os
import random
import re
import subprocess
from collections import defaultdict
from fractions import Fraction
from functools import cache
from itertools import zip_longest
from math import floor

MAX_WON = 2**63 - 1
KNOCKOUT = [1] + [2**stage for stage in range(14)]  # The sizes of the ties among 16,384 teams.
rng = random.Random(2027)


@cache
def rate(percent):
    return Fraction(str(percent)) / 100


def apportion(amount, weights):
    total = sum(weights)
    exact = [Fraction(amount * weight, total) for weight in weights]
    shares = [floor(share) for share in exact]
    by_loss = sorted(range(len(shares)), key=lambda i: shares[i] - exact[i])
    for i in by_loss[: amount - sum(shares)]:
        shares[i] += 1
    return shares


def tax(table, column, gross):
    if gross <= table.get("tax_free_up_to", 0):
        return 0
    tops = [bracket["over"] for bracket in table["brackets"][1:]] + [gross]
    exact = sum(
        max(min(gross, top) - bracket["over"], 0) * rate(bracket[column])
        for bracket, top in zip(table["brackets"], tops)
    )
    return exact // table["round_down_to"] * table["round_down_to"]


def pay_member(member, fixed, for_games, awards, table):
    gross = fixed + for_games + awards
    income, local = tax(table, "income_percent", gross), tax(table, "local_percent", gross)
    payment = max(gross - income - local - table.get("transfer_fee", 0), 0)
    return {
        "member": member,
        "share": {"fixed": fixed, "for_games": for_games, "awards": awards},
        "tax": {"income": income, "local": local},
        "transfer_fee": gross - income - local - payment,
        "payment": payment,
    }


def pay_team(team, prize, parts, tables):
    members = team["members"]
    fine = min(team["fine"], prize)
    cut = floor((prize - fine) * rate(team["organization_percent"]))
    fixed_rates = [rate(member["contract"]["fixed_percent"]) for member in members]
    *fixed, pot = apportion(prize - fine - cut, fixed_rates + [1 - sum(fixed_rates)])
    games = [member["games"] * rate(member["contract"]["game_percent"]) for member in members]
    for_games = apportion(pot, games) if any(games) else [0] * len(members)
    awards = [sum(won for _, won in parts[team["name"], member["name"]]) for member in members]
    return {
        "name": team["name"],
        "prize": prize,
        "fine_collected": fine,
        "fine_uncollected": team["fine"] - fine,
        "organization_cut": cut,
        "roster_total": prize - fine - cut,
        "games_pot": pot,
        "unallocated": pot - sum(for_games),
        "statements": [
            pay_member(member, *shares, tables[member["residence"]])
            for member, *shares in zip(members, fixed, for_games, awards)
        ],
    }


@cache
def plain_name(name):
    name = re.sub("[\0-\x1f\x7f-\x9f]", "", re.sub("[\t-\r\x85\u2800]", " ", name))
    return " ".join(re.sub("[Iİıi]\u0307?", "i", name).lower().split())


def name_key(*names):
    return tuple(map(plain_name, names))


def pay_awards(event):
    spelled = {name_key(*person): person for person in each_person(event)}
    payouts = []
    for award in event.get("awards", []):
        people = [spelled[name_key(winner["team"], winner["name"])] for winner in award["winners"]]
        winners = [
            {"team": team, "name": name, "amount": amount}
            for (team, name), amount in zip(people, apportion(award["amount"], [1] * len(people)))
        ]
        payouts.append({"name": award["name"], "amount": award["amount"], "winners": winners})
    return payouts


def each_person(event):
    teams = [team for placing in event["standings"] for team in placing["teams"]]
    return [(team["name"], member["name"]) for team in teams for member in team["members"]]


def parts_by_person(awards):
    parts = defaultdict(list)
    for award in awards:
        for winner in award["winners"]:
            parts[winner["team"], winner["name"]].append((award["name"], winner["amount"]))
    return parts


def settle(event):
    from_merchandise = floor(event["merchandise"]["sales"] * rate(event["merchandise"]["percent"]))
    total = event["base_prize"] + from_merchandise
    amounts, awards = event.get("place_amounts", []), pay_awards(event)
    rest = total - sum(amounts) - sum(award["amount"] for award in awards)
    from_rest = apportion(rest, [rate(percent) for percent in event.get("place_percents", [])])
    prizes = [sum(both) for both in zip_longest(amounts, from_rest, fillvalue=0)]
    pool = {
        "base_prize": event["base_prize"],
        "from_merchandise": from_merchandise,
        "total": total,
        "place_prizes": prizes,
    }
    placings, parts = [], parts_by_person(awards)
    for placing in event["standings"]:
        count = len(placing["teams"])
        combined, prizes = sum(prizes[:count]), prizes[count:]
        teams = [
            pay_team(team, prize, parts, event["withholding"])
            for team, prize in zip(placing["teams"], apportion(combined, [1] * count))
        ]
        placings.append({"place": placing["place"], "combined_prize": combined, "teams": teams})
    return {
        "name": event["name"],
        "pool": pool,
        "placings": placings,
        "awards": awards,
        "unawarded": sum(prizes) + sum(award["amount"] for award in awards if not award["winners"]),
    }


def each_team(settlement):
    return [(placing, team) for placing in settlement["placings"] for team in placing["teams"]]


def add_up(settlement):
    teams = [team for _, team in each_team(settlement)]
    statements = [statement for team in teams for statement in team["statements"]]
    return {
        "to_members": sum(statement["payment"] for statement in statements),
        "to_organizations": sum(team["organization_cut"] for team in teams),
        "income_tax": sum(statement["tax"]["income"] for statement in statements),
        "local_tax": sum(statement["tax"]["local"] for statement in statements),
        "fines": sum(team["fine_collected"] for team in teams),
        "unallocated": sum(team["unallocated"] for team in teams),
        "unawarded": settlement["unawarded"],
        "transfer_fees": sum(statement["transfer_fee"] for statement in statements),
    }


def row(*cells):
    return [f"{cell:,}" if isinstance(cell, int) else cell for cell in cells]


def row_unless_zero(label, amount):
    return [row(label, amount)] if amount else []


def places(placing):
    first, count = placing["place"], len(placing["teams"])
    return f"{first}" if count == 1 else f"{first}-{first + count - 1}"


def percent_text(percent):
    return f"{percent:.6f}".rstrip("0").rstrip(".") + "%"


def statement_rows(event_name, placing, team, statement, parts):
    member, share = statement["member"], statement["share"]
    finish = ("place " if len(placing["teams"]) == 1 else "tied for places ") + places(placing)
    games = "1 game" if member["games"] == 1 else f"{member['games']:,} games"
    fixed_percent = percent_text(member["contract"]["fixed_percent"])
    game_percent = percent_text(member["contract"]["game_percent"])
    pot = team["unallocated"]
    retained = f"No games count on this team, so the arena retains its games pot of {pot:,}."
    return [
        row(f"{event_name}: statement for {member['name']}, in won"),
        row(f"{team['name']} ({finish}), {member['role']}, tax residence {member['residence']}"),
        *([row(retained)] if pot else []),
        row("Team prize", team["prize"]),
        row("Team fine", -team["fine_collected"]),
        row("Organization's cut", -team["organization_cut"]),
        row("For players and coaches", team["roster_total"]),
        row(f"Your fixed share, {fixed_percent}", share["fixed"]),
        row(f"Your share for {games} at {game_percent}", share["for_games"]),
        *(row(f"Your award, {award}", won) for award, won in parts[team["name"], member["name"]]),
        row("Your share before tax", sum(share.values())),
        row("Income tax withheld", -statement["tax"]["income"]),
        row("Local tax withheld", -statement["tax"]["local"]),
        *row_unless_zero("Transfer fee", -statement["transfer_fee"]),
        row("Your payment", statement["payment"]),
    ]


def team_row(placing, team):
    shares = [statement["share"] for statement in team["statements"]]
    to_members = sum(share["fixed"] + share["for_games"] for share in shares)
    return row(
        places(placing), team["name"], team["prize"], team["fine_collected"],
        team["organization_cut"], to_members, team["unallocated"], team["fine_uncollected"],
    )


def award_rows(awards):
    if awards:
        yield row("Award", "Team", "Winner", "Amount")
    for award in awards:
        if not award["winners"]:
            yield row(award["name"], "not awarded", award["amount"])
        for winner in award["winners"]:
            yield row(award["name"], winner["team"], winner["name"], winner["amount"])


def summary_rows(settlement):
    pool, totals = settlement["pool"], add_up(settlement)
    return [
        row(f"{settlement['name']}: prize payouts, in won"),
        row("Base prize", pool["base_prize"]),
        row("From merchandise", pool["from_merchandise"]),
        row("Pool", pool["total"]),
        row("Place", "Team", "Prize", "Fine", "Organization", "Members", "Unallocated",
            "Uncollected fine"),
        *(team_row(placing, team) for placing, team in each_team(settlement)),
        *award_rows(settlement["awards"]),
        row("Where the pool goes"),
        row("Paid to players and coaches", totals["to_members"]),
        row("Paid to organizations", totals["to_organizations"]),
        row("Withheld: income tax", totals["income_tax"]),
        row("Withheld: local tax", totals["local_tax"]),
        row("Retained: fines", totals["fines"]),
        row("Retained: unallocated games pots", totals["unallocated"]),
        row("Retained: unawarded prizes", totals["unawarded"]),
        *row_unless_zero("Retained: transfer fees", totals["transfer_fees"]),
    ]


def read_rows(report):
    """Returns the cells of each line that isn't blank. Columns are at least two spaces apart."""
    return [re.split(" {2,}", line.strip()) for line in report.splitlines() if line]


def run(event, command, *names):
    return subprocess.run(
        [os.environ["PROGRAM"], command, "-", *names],
        input=json.dumps(event), stdout=subprocess.PIPE, text=True, check=True,
    ).stdout


def check(event):
    name, settlement = event["name"], settle(event)
    printed = json.loads(run(event, "json"))
    assert printed["settlement"] == settlement, f"the settlement differs for {name}"
    assert printed["totals"] == add_up(settlement), f"the totals differ for {name}"
    assert sum(printed["totals"].values()) == settlement["pool"]["total"], f"{name} doesn't add up"

    summary = read_rows(run(event, "summary"))
    assert summary == summary_rows(settlement), f"the summary differs for {name}"

    parts = parts_by_person(settlement["awards"])
    pages = {
        (team["name"], statement["member"]["name"]):
            statement_rows(name, placing, team, statement, parts)
        for placing, team in each_team(settlement)
        for statement in team["statements"]
    }
    all_rows = [cells for page in pages.values() for cells in page]
    assert read_rows(run(event, "statements")) == all_rows, f"the statements differ for {name}"

    # Every team has the same members' names, so a search of the wrong team finds the wrong person.
    for person in random.Random(name).sample(list(pages), min(len(pages), 2)):
        page = read_rows(run(event, "statement", *person))
        assert page == pages[person], f"the statement of {person} differs for {name}"


def some_won(most=MAX_WON):
    return min(rng.choice([0, rng.randrange(100), rng.randrange(10**10), rng.randrange(MAX_WON)]), most)


def percents_of_100(count):
    step = rng.choice([1, 25_000_000])  # The coarse step makes zeros and equal remainders common.
    cuts = sorted(rng.randrange(0, 100_000_001, step) for _ in range(count - 1))
    return [(high - low) / 1e6 for low, high in zip([0] + cuts, cuts + [100_000_000])]


def some_percent():
    return percents_of_100(2)[0]


def some_table():
    brackets = []
    for over in sorted({0, some_won(), some_won()}):
        income, local, _ = percents_of_100(3)
        brackets.append({"over": over, "income_percent": income, "local_percent": local})
    return {"brackets": brackets, "round_down_to": rng.choice([1, 10, 1000])}


def some_team(name, size):
    members = [
        {
            "name": f"İpek Yılmaz {i}",
            "role": rng.choice(["player", "substitute", "coach"]),
            "residence": rng.choice(["KR", "US"]),
            "games": rng.choice([0, 1, 3, 7, 2**32 - 1]),
            "contract": {"fixed_percent": fixed, "game_percent": some_percent()},
        }
        for i, fixed in enumerate(percents_of_100(size + 1)[:size])
    ]
    fine = rng.choice([0, some_won()])
    return {"name": name, "fine": fine, "organization_percent": some_percent(), "members": members}


def add_thresholds(event):
    """Gives about half of the tables a threshold, mostly within one won of a resident's share."""
    statements = [each for _, team in each_team(settle(event)) for each in team["statements"]]
    for residence, table in event["withholding"].items():
        residents = [each for each in statements if each["member"]["residence"] == residence]
        if residents and rng.choice([True, False]):
            share = sum(rng.choice(residents)["share"].values())
            near = [won for won in (share - 1, share, share + 1) if 0 <= won <= MAX_WON]
            table["tax_free_up_to"] = rng.choice(near + [some_won()])


def add_fees(event):
    """Gives about half of the tables a fee, often within one won of what tax leaves a resident."""
    statements = [each for _, team in each_team(settle(event)) for each in team["statements"]]
    for residence, table in event["withholding"].items():
        residents = [each for each in statements if each["member"]["residence"] == residence]
        if residents and rng.choice([True, False]):
            left = rng.choice(residents)["payment"]
            near = [won for won in (left - 1, left, left + 1) if 0 <= won <= MAX_WON]
            table["transfer_fee"] = rng.choice(near + [rng.randint(0, left), some_won()])


def some_winners(people):
    count = min(rng.choice([0, 1, 1, 2, 3, 7]), len(people))
    gap = rng.choice(["  ", "\t", "\u2800", "\b \x9b"])
    retype = rng.choice([str, str.upper, str.lower, lambda name: f" {name}".replace(" ", gap)])
    return [{"team": retype(team), "name": retype(name)} for team, name in rng.sample(people, count)]


def add_prizes_in_won(event, places, awards):
    """Announces part of the pool in won. If it's the whole pool, the percents may be left out."""
    total, people = settle(event)["pool"]["total"], each_person(event)
    announced = rng.choice([total, rng.randint(0, total), some_won(total)])
    cuts = sorted(rng.randint(0, announced) for _ in range(places + awards - 1))
    amounts = [high - low for low, high in zip([0] + cuts, cuts + [announced])]
    event["place_amounts"] = sorted(amounts[:places], reverse=True)
    event["awards"] = [
        {"name": f"award {i}", "amount": amount, "winners": some_winners(people)}
        for i, amount in enumerate(amounts[places:])
    ]
    if announced == total and rng.choice([True, False]):
        del event["place_percents"]


def some_event(name, base_prize, tie_sizes, paid_places, places_in_won=0, awards=0):
    standings, place = [], 1
    for count in tie_sizes:
        teams = [some_team(f"team {place + i}", rng.randint(1, 8)) for i in range(count)]
        standings.append({"place": place, "teams": teams})
        place += count
    event = {
        "name": name,
        "base_prize": base_prize,
        "merchandise": {"sales": some_won(MAX_WON - base_prize), "percent": some_percent()},
        "place_percents": sorted(percents_of_100(paid_places), reverse=True),
        "withholding": {"KR": some_table(), "US": some_table()},
        "standings": standings,
    }
    if places_in_won or awards:
        add_prizes_in_won(event, places_in_won, awards)
    add_thresholds(event)
    add_fees(event)
    return event
