"""A plain model of one freelancer's books, by the rules in README.md and NOTES.md. Each reply is
worked out afresh from the entries. Amounts are in cents, and a month is its year * 12 + 0 to 11."""
import bisect
import math
import re
from dataclasses import dataclass, field, replace
from decimal import Decimal
from fractions import Fraction


def name_of(month):
    return f"{month // 12}-{month % 12 + 1:02}"


def money(cents):
    return None if cents is None else Decimal(cents) / 100


def nearest(amount):
    return math.floor(amount + Fraction(1, 2))


def least(is_enough):
    return bisect.bisect_left(range(10**12), True, key=is_enough)


def best_first(lines):
    lines = list(lines)
    timeless = [line for line in lines if line["spent_minutes"] == 0]
    rated = sorted((line for line in lines if line["spent_minutes"]), key=lambda line: -line["true_rate"])
    return [line for line in timeless if line["earned"]] + rated + [line for line in timeless if not line["earned"]]


@dataclass
class Contract:
    id: int
    client: int
    title: str
    kind: str
    price: int  # The hourly rate, the fixed fee or the monthly fee
    first: int
    last: int | None
    increment: int
    direction: str
    estimate: int
    included: int
    overage_rate: int
    rollover: int
    cap: int | None
    changes: dict = field(default_factory=dict)  # By month, the fields above that each one sets

    def during(self, month):
        """The contract with the terms and the rounding of that month."""
        fields = {}
        for since in sorted(self.changes):
            fields |= self.changes[since] if since <= month else {}
        return replace(self, **fields) if fields else self

    def at_price(self, price):
        return replace(self, price=price, changes={m: {**new, "price": price} for m, new in self.changes.items()})

    def rounded(self, minutes):
        to_whole = {"up": math.ceil, "nearest": nearest, "down": math.floor}[self.direction]
        return to_whole(Fraction(minutes, self.increment)) * self.increment

    def covers(self, month):
        return self.first <= month and (self.last is None or month <= self.last)


@dataclass
class Entry:
    contract: Contract
    month: int
    day: int
    start: int  # In minutes since midnight
    minutes: int
    billable: bool
    id: int = 0

    def runs_into(self, other):
        return self.start + self.minutes == 1440 and (other.day, other.start) == (self.day + 1, 0)


@dataclass
class Books:
    now: int
    target: int
    switch_minutes: int
    months_to_flag: int
    clients: dict = field(default_factory=dict)
    contracts: list = field(default_factory=list)
    entries: list = field(default_factory=list)

    def chains(self, contract, month):
        """The month's billable entries, in the groups that are rounded together."""
        own = [e for e in self.entries if e.month == month and e.contract.id == contract.id and e.billable]
        chain_from = lambda entry: [entry] + [e for rest in own if entry.runs_into(rest) for e in chain_from(rest)]
        return [chain_from(first) for first in own if not any(e.runs_into(first) for e in own)]

    def billed(self, contract, months):
        totals = [(m, sum(e.minutes for e in chain)) for m in months for chain in self.chains(contract, m)]
        return sum(contract.during(m).rounded(minutes) for m, minutes in totals)

    def is_finished(self, contract):
        return contract.last is not None and contract.last < self.now

    def settle(self, contract, month):
        """A retainer's overage and lots in one month. There's a token for each minute, marked with its month."""
        kept = []
        for m in range(contract.first, month + 1):
            minutes = self.billed(contract, [m])
            tokens = kept + [m] * contract.during(m).included
            used, left = tokens[:minutes], tokens[minutes:]
            kept = [t for t in left if t < m] + [t for t in left if t == m][: contract.during(m).cap]
            lasting = {t for t in set(kept) if t + contract.during(t).rollover > m and m != contract.last}
            kept = [t for t in kept if t in lasting]
        return minutes - len(used), [
            {
                "granted_in": name_of(m),
                "available_minutes": tokens.count(m),
                "used_minutes": used.count(m),
                "carried_minutes": kept.count(m),
                "expiring_minutes": left.count(m) - kept.count(m),
            }
            for m in sorted({*tokens, month})
        ]

    def next_month_minutes(self, contract, month):
        """What the next month has available, on the contract as the client knows it in this one."""
        if not contract.covers(month + 1):
            return 0
        known = replace(contract, changes={m: new for m, new in contract.changes.items() if m <= month})
        return sum(lot["available_minutes"] for lot in self.settle(known, month + 1)[1])

    def charge(self, contract, month):
        terms = contract.during(month)
        if contract.kind == "hourly":
            return nearest(Fraction(terms.price * self.billed(contract, [month]), 60))
        if contract.kind == "fixed":
            return contract.price if month == contract.last else 0
        return terms.price + nearest(Fraction(terms.overage_rate * self.settle(contract, month)[0], 60))

    def earned(self, contract, month):
        if not contract.covers(month):
            return 0
        if contract.kind != "fixed":
            return self.charge(contract, month)
        by_end_of = lambda m: self.billed(contract, range(contract.first, m + 1))
        whole = max(by_end_of(self.now), 0 if self.is_finished(contract) else contract.estimate)
        if whole == 0:
            return self.charge(contract, month) if self.is_finished(contract) else 0
        return contract.price * by_end_of(month) // whole - contract.price * by_end_of(month - 1) // whole

    def figures(self, contracts, months):
        timeline = sorted(self.entries, key=lambda e: (e.month, e.day, e.start))
        is_counted = lambda e: e.contract.id in [c.id for c in contracts] and e.month in months
        entries = list(filter(is_counted, timeline))
        switches = sum(
            is_counted(e) and (last.month, last.day) == (e.month, e.day) and last.contract.client != e.contract.client
            for last, e in zip(timeline, timeline[1:])
        )
        earned = sum(self.earned(c, m) for c in contracts for m in months)
        worked, billed = sum(e.minutes for e in entries), sum(self.billed(c, months) for c in contracts)
        spent = worked + switches * self.switch_minutes
        return {
            "true_rate": money(nearest(Fraction(earned * 60, spent))) if spent else None,
            "billed_rate": money(nearest(Fraction(earned * 60, billed))) if billed else None,
            "break_even_rate": money(least(lambda rate: rate * billed >= self.target * spent)) if billed else None,
            "shortfall": money(max(math.floor(Fraction(self.target * spent, 60) - earned), 0)),
            "earned": money(earned),
            "spent_minutes": spent,
            "worked_minutes": worked,
            "unbilled_minutes": sum(e.minutes for e in entries if not e.billable),
            "billed_minutes": billed,
            "switches": switches,
            "switching_minutes": switches * self.switch_minutes,
        }

    def break_even_fee(self, contract, months):
        """Tries fees until it finds the least that reaches the target."""
        if contract.kind == "fixed":
            whole = self.figures([contract], range(2000 * 12, self.now + 1))
            to_come = 0 if self.is_finished(contract) else max(contract.estimate - whole["billed_minutes"], 0)
            return least(lambda fee: fee * 60 >= self.target * (whole["spent_minutes"] + to_come))
        if contract.kind == "retainer" and any(map(contract.covers, months)):
            spent = self.figures([contract], months)["spent_minutes"]
            earned_at = lambda fee: sum(self.earned(contract.at_price(fee), m) for m in months)
            return least(lambda fee: earned_at(fee) * 60 >= self.target * spent)

    def of_client(self, client):
        return [c for c in self.contracts if c.client == client]

    def prepaid_worth(self, contract, month):
        """The worth of a retainer's prepaid minutes."""
        terms = contract.during(month)
        if contract.kind != "retainer" or not contract.covers(month) or terms.included == 0:
            return 0
        minutes = self.billed(contract, [month]) - terms.included - self.settle(contract, month)[0]
        return math.ceil(Fraction(terms.price * max(minutes, 0), terms.included))

    def is_below(self, client, month):
        own = self.of_client(client)
        took_time = {e.contract.id for e in self.entries if e.contract.client == client and e.month == month}
        allowed = sum(self.prepaid_worth(c, month) for c in own) + max(len(took_time), 1)
        return any(c.covers(month) for c in own) and self.figures(own, [month])["shortfall"] >= money(allowed)

    def is_idle(self, client, month):
        own = self.of_client(client)
        found = self.figures(own, [month])
        return found["spent_minutes"] == 0 and found["earned"] == 0 and any(c.covers(month) for c in own)

    def latest_run(self, client, month):
        """The run that stands after that month, with a "b" for each month below the target and an "i" if it's idle."""
        marks = ""
        while mark := "b" * self.is_below(client, month) + "i" * self.is_idle(client, month):
            marks, month = mark + marks, month - 1
        return re.search(f"({'b' * self.months_to_flag}[bi]*|b*)$", marks)[0]

    def contract_line(self, contract, months):
        line = {"id": contract.id, "title": contract.title, "kind": contract.kind, **self.figures([contract], months)}
        fee = self.break_even_fee(contract, months)
        return line if fee is None else {**line, "break_even_fee": money(fee)}

    def client_line(self, client, shown, months):
        run = self.latest_run(client, min(months[-1], self.now - 1)).count("b")
        return {
            "id": client,
            "name": self.clients[client],
            "underpaying": run >= self.months_to_flag,
            "months_below_target": run,
            **self.figures(self.of_client(client), months),
            "contracts": best_first(self.contract_line(c, months) for c in shown if c.client == client),
        }

    def ranking(self, months):
        shown = [c for c in self.contracts if any(self.figures([c], months).values())]
        of_kind = lambda kind: [c for c in self.contracts if c.kind == kind]
        kinds = dict.fromkeys(c.kind for c in shown)
        return {
            "from": name_of(months[0]),
            "to": name_of(months[-1]),
            "target_rate": money(self.target),
            "overall": self.figures(self.contracts, months),
            "clients": best_first(self.client_line(client, shown, months) for client in self.clients),
            "kinds": best_first({"kind": kind, **self.figures(of_kind(kind), months)} for kind in kinds),
        }

    def trial(self, contract, new, months):
        """Spells out each month's terms and rounding, with the `new` fields in the period's."""
        every = range(contract.first, self.now + 1)
        changes = {m: vars(contract.during(m)) | (new if m in months else {}) for m in every}
        tried = replace(contract, changes=changes)
        return {
            "from": name_of(months[0]),
            "to": name_of(months[-1]),
            "actual": self.figures([contract], months),
            "tried": self.figures([tried], months),
        }

    def months(self, client, months):
        line = lambda m: {"month": name_of(m), "below_target": self.is_below(client, m)}
        return {
            "target_rate": money(self.target),
            "months": [{**line(m), **self.figures(self.of_client(client), [m])} for m in months],
        }

    def statement(self, client, month, with_ids):
        lines = []
        for contract in filter(lambda c: c.covers(month), self.of_client(client)):
            line = {"contract_id": contract.id} if with_ids else {}
            line |= {"title": contract.title, "kind": contract.kind, "charge": money(self.charge(contract, month))}
            line["billed_minutes"] = self.billed(contract, [month])
            if contract.kind == "retainer":
                line["overage_minutes"], line["allowance"] = self.settle(contract, month)
                line["next_month_minutes"] = self.next_month_minutes(contract, month)
            lines.append(line)
        return {"month": name_of(month), "charge": sum(line["charge"] for line in lines), "contracts": lines}
