"""The cases that random books could easily miss. compare.py fails unless its seeds meet them all.
Each function yields the name of a case, and whether it was met."""
from model import money


def among(books, trials, replies):
    for ranking in replies.rankings:
        yield from in_ranking(ranking)
    for contract, period, *_ in trials:
        yield from in_trial(contract, period)
    for (client, month), line in replies.months.items():
        yield from in_month(books, client, month, line)
    for statement in replies.statements.values():
        for line in statement["contracts"]:
            yield from in_statement_line(line)
    for contract in books.contracts:
        yield from in_contract(books, contract)
        yield from in_changes(books, contract)


def in_ranking(ranking):
    yield "fee and no time", any(line["earned"] and not line["spent_minutes"] for line in ranking["clients"])
    yield "flag", any(line["underpaying"] for line in ranking["clients"])


def in_trial(contract, period):
    yield "trial that overrides a change", any(month in period for month in contract.changes)
    yield "trial that follows a change", any(month < period[0] for month in contract.changes)


def in_month(books, client, month, line):
    own = books.of_client(client)
    prepaid_worth = sum(books.prepaid_worth(contract, month) for contract in own)
    yield "run that goes on after an idle month", month < books.now and "ib" in books.latest_run(client, month)
    yield "shortfall that prepaid minutes cover", 1 < line["shortfall"] <= money(prepaid_worth)
    yield "shortfall beyond the prepaid minutes", prepaid_worth > 0 and line["below_target"]
    yield "shortfall with no contract", line["shortfall"] > 1 and not any(c.covers(month) for c in own)


def in_statement_line(line):
    lots = line.get("allowance", [])
    older = lots[:-1]
    yield "overage after rollover", bool(older and line["overage_minutes"])
    yield "rollover that expires", any(lot["expiring_minutes"] for lot in older)
    yield "older hours that outlast newer ones", any(
        one["carried_minutes"] and newer["expiring_minutes"] and not newer["carried_minutes"]
        for one, newer in zip(lots, lots[1:])
    )


def in_contract(books, contract):
    months = range(contract.first, books.now + 1)
    billed, is_open = books.billed(contract, months), not books.is_finished(contract)
    parts = [len(chain) for month in months for chain in books.chains(contract, month)]
    yield f"{contract.kind} work that passes midnight", 2 in parts
    yield "work that passes two midnights", 3 in parts
    yield "work this month", books.billed(contract, [books.now]) > 0
    yield "contract that hasn't begun", contract.first > books.now
    yield "open retainer", contract.kind == "retainer" and is_open and billed > 0

    is_project, ends_now = contract.kind == "fixed", contract.last == books.now
    yield "project within its estimate", is_project and is_open and 0 < billed < contract.estimate
    yield "project past its estimate", is_project and is_open and billed > contract.estimate
    yield "project that ends this month", is_project and ends_now
    yield "project within its estimate in its last month", is_project and ends_now and 0 < billed < contract.estimate
    yield "project that ended with no time", is_project and not is_open and billed == 0


def in_changes(books, contract):
    for name in ["increment", "direction"]:
        yield f"{name} that goes on from a change", any(
            getattr(contract.during(month), name) != getattr(contract, name) and books.billed(contract, [month])
            for month, new in contract.changes.items()
            if name not in new
        )
    yield "statement before a change of included minutes", contract.kind == "retainer" and any(
        contract.during(month).included != contract.during(month + 1).included
        for month in range(contract.first, books.now + 1)
    )
