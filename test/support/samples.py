"""The mailings, facts and inventories that the scripts send."""

DATE = "2026-06-01T00:00:00Z"
MAX_FACTS, MAX_MAILINGS, MAX_BATCH, MAX_COUNT = 100_000, 1_000, 1_000, 10**12

NEVER_BANNED = {"stat": "banned", "at_least": 1, "exclude": True}


def long_name(value):
    """Returns a name that's as long as the limit allows."""
    return str(value).rjust(64, "0")


LARGEST_ITEMS = {long_name(i): MAX_COUNT for i in range(64)}


def noon(day):
    """Returns noon on a day of 2026, such as "05-20"."""
    return f"2026-{day}T12:00:00Z"


def fact(player, stat, value, at=noon("05-20")):
    return {"player": player, "stat": stat, "value": value, "at": at}


def gift(id, *conditions, **fields):
    """Returns the fields of a `post`. Unless `fields` says otherwise, it has 25 potions."""
    usual = {"subject": "s", "items": {"potion": 25}, "as_of": DATE, "conditions": conditions}
    return {"id": id} | usual | fields


def inventory(free_slots=1):
    """Returns an inventory in which potions stack in tens."""
    return {"free_slots": free_slots, "stacks": {"potion": {"stack_size": 10}}}
