#!/usr/bin/env python3
"""Writes the exports that the program is timed on: month.py FOLDER [PAYMENTS]"""
import itertools
import random
import string
import sys
import time

folder = sys.argv[1]
count = int(sys.argv[2]) if len(sys.argv) > 2 else 10_000_000

START, MONTH = 1_798_761_600, 31 * 86_400
ALPHABET = string.ascii_letters + string.digits
PRICES = [499, 999, 1499, 1999, 2999, 4999, 9900]

rng = random.Random(1)
names = ["".join(rng.choices(string.ascii_lowercase, k=rng.randrange(5, 14))) for _ in range(5000)]
shares = list(itertools.accumulate(1 / rank**1.3 for rank in range(1, 5001)))
merchants = rng.choices(names, cum_weights=shares, k=count)
currencies = rng.choices(["USD", "EUR", "GBP", "CAD"], [55, 25, 12, 8], k=count)


def amount(cents):
    return f"{cents // 100}.{cents % 100:02}"


def stamp(seconds):
    return time.strftime("%Y-%m-%dT%H:%M:%SZ", time.gmtime(seconds))


settled = []


def settle(reference, merchant, currency, cents, paid):
    seconds = paid + rng.randrange(60, 20 * 3600)
    batch, fee = (seconds - START) // 3600, amount(cents * 3 // 100)
    settled.append(
        f"B{batch:04},{stamp(seconds)},{reference},{merchant},{amount(cents)},{currency},{fee}\n"
    )


with open(f"{folder}/gateway.csv", "w") as file:
    file.write("reference,merchant,currency,amount,time,method,country\n")
    for index, (merchant, currency) in enumerate(zip(merchants, currencies)):
        reference = "pay_" + "".join(rng.choices(ALPHABET, k=20))
        cents = rng.choice(PRICES) if rng.random() < 0.5 else rng.randrange(100, 50_000)
        paid = START + index * MONTH // count
        unused = rng.choice(["card,USA", "card,DEU", "wallet,USA", "transfer,GBR"])
        file.write(f"{reference},{merchant},{currency},{amount(cents)},{stamp(paid)},{unused}\n")

        fate = rng.random()
        if fate < 0.90:
            settle(reference, merchant, currency, cents, paid)
        elif fate < 0.95:
            settle("", merchant, currency, cents, paid)
        elif fate < 0.98:
            settle(reference, merchant, currency, cents - 1 - rng.randrange(cents // 10), paid)
        elif fate < 0.985:
            settle(reference, merchant, currency, cents, paid)
            settle(reference, merchant, currency, cents, paid)

rng.shuffle(settled)
with open(f"{folder}/settlement.csv", "w") as file:
    file.write("batch,time,reference,merchant,amount,currency,fee\n")
    file.writelines(settled)
