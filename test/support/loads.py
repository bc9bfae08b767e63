"""The exports that strain the memory budget most. Each load yields a block of lines for one side,
with none longer than `line_bytes`. The block is repeated, with a new number for each @."""
import itertools
import string

NOON = "2027-01-05T12:00:00Z"
CURRENCIES = ["".join(each) for each in itertools.product(string.ascii_uppercase, repeat=3)]


# Payments that crowd the buckets


def every_currency(side, rng, line_bytes):
    """Nearly all of these are left over, and they're spread over every bucket."""
    for currency in CURRENCIES:
        for _ in range(2):
            yield f"{rng.getrandbits(24):x}@,m,{currency},{rng.randrange(9999)},{NOON}\n"


def crowds(side, rng, line_bytes):
    """Every lane gets buckets that it has to sort on disk, by reference and then by amount."""
    for index, currency in enumerate(CURRENCIES):
        crowd, stamp = index % 16, f"2027-01-05T12:{rng.randrange(60):02}:00Z"
        yield f"{crowd:x},m,{currency},1,{stamp}\n"
        yield f"{rng.getrandbits(24):x}@,m,USD,{crowd},{stamp}\n"
        yield f"{index:x}-@,m,{currency},1,{stamp}\n"


def one_payment(side, rng, line_bytes):
    for _ in range(20_000):
        yield f"{rng.choice(['r', ''])},m,USD,1,2027-01-05T12:{rng.randrange(60):02}:00Z\n"


# Long lines


def longest_lines(side, rng, line_bytes):
    for index in range(8):
        line = f"@{index}{side * (index % 2)},m,USD,{index % 4},{NOON}\n"
        yield rng.choice("pq") * (line_bytes - len(line) - 8) + line


def rejected_lines(side, rng, line_bytes):
    """A blank line's row is 25 times its size, and a quote is doubled."""
    yield "\n" * 20_000
    for _ in range(8):
        yield '"' * (line_bytes - 2) + "x\n"


def long_lines_in_crowds(side, rng, line_bytes):
    """Long lines of every size get into each lane's buffers, which are already full."""
    yield from crowds(side, rng, line_bytes)
    for index in range(400):
        line = f",m,USD,{index % 23},{NOON}\n"
        size = rng.choice([line_bytes, rng.randrange(100, line_bytes)])
        yield f"{index % 97}_{side * (index % 2)}".ljust(size - len(line), "p") + line
    for _ in range(100):
        yield '"' * rng.randrange(line_bytes - 2) + "x\n"


# Trails


def one_trail(side, rng, line_bytes):
    """This has millions of lines. No amount is in both exports, so none is an exact match."""
    for _ in range(20_000):
        yield f"r,m,USD,{2 * rng.randrange(50) + side},{NOON}\n"


def results_in_turn(side, rng, line_bytes):
    """Each of a lane's buckets fills its rows with one result after another, and has long trails."""
    for index, currency in enumerate(CURRENCIES):
        crowd = f"{index % 16:x}"
        yield f"{crowd},exact@,{currency},1,{NOON}\n"
        yield f"{crowd},differing@,{currency},{1 + side},{NOON}\n"
        for sign in "+-":
            yield f"{crowd},explained,USD,{sign}{1 + side},{NOON}\n"
        yield f"{crowd},ambiguous,USD,{1 + side},{NOON}\n"
        yield f"{crowd},only{side},USD,{index},{NOON}\n"


def long_lines_in_trails(side, rng, line_bytes):
    """Lines of every size are held, and written to each of the first rounds' results."""
    yield from results_in_turn(side, rng, line_bytes)
    for index in range(400):
        amounts = [[[1], [1]], [[1], [2]], [[3], [1, 2]], [[4], [1, 2]]][index % 4][side]
        merchant = f"{'adefz'[index % 5]}@{index}".ljust(line_bytes * min(index, 200) // 200 - 50, "m")
        for amount in amounts:
            yield f"{index // 4 % 16:x},{merchant},USD,{amount},{NOON}\n"


# Rejected lines' references


def short_mentions(side, rng, line_bytes):
    """Every lane sorts as many mentions as can fit, in buckets that are full of payments too."""
    yield from crowds(side, rng, line_bytes)
    for index in range(200_000):
        yield f"{index % 16:x},,,,\n"


def long_mentions(side, rng, line_bytes):
    """Long leftovers are held for mentions that are as long."""
    for index in range(400):
        line = f",m,USD,1,{NOON}\n" if index % 2 == side else ",,,,\n"
        size = line_bytes * (index // 2) // 200 - 40
        yield f"{index // 2 % 16:x}_{index // 2}".ljust(size, "p") + line


def long_mentions_in_crowds(side, rng, line_bytes):
    yield from long_lines_in_crowds(side, rng, line_bytes)
    yield from long_mentions(side, rng, line_bytes)


# All of those together, for slow/long_lines.py


def long_cells(side, rng, line_bytes):
    """Each cell that can be long is, in every result. Rising sizes make the buffers keep growing."""
    yield from crowds(side, rng, line_bytes)
    most = line_bytes - 80
    for index in range(1, 120):
        size = most * index // 120
        yield '"' * size + "x\n"
        yield f"{index % 7}{'p' * size},m,USD,1,{NOON}\n"
        yield f",{index % 7}{'p' * size},USD,1,{NOON}\n"
    for index in range(400):
        reference = rng.choice(["", index % 31, f"{side}{index}"])
        merchant = str(index % 29).ljust(rng.choice([most, rng.randrange(most)]), "m")
        yield f"{reference},{merchant},USD,{index % 3},{NOON}\n"
    for index in range(400):
        reference = rng.choice(["", f"{index % 16:x}", f"{index}_@", f"{index}{side}"])
        fraction = str(rng.randrange(999_999)).ljust(rng.choice([most, rng.randrange(most)]), "0")
        stamp = f"2027-01-05T12:{rng.randrange(60):02}:00.{fraction}Z"
        yield f"{reference},m,USD,{rng.randrange(16)},{stamp}\n"


def long_cells_and_trails(side, rng, line_bytes):
    yield from long_cells(side, rng, line_bytes)
    yield from long_lines_in_trails(side, rng, line_bytes)


def long_cells_and_mentions(side, rng, line_bytes):
    yield from long_cells_and_trails(side, rng, line_bytes)
    yield from short_mentions(side, rng, line_bytes)
    yield from long_mentions(side, rng, line_bytes)
