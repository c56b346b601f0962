"""The textbook series for a sphere, in 70 digits. A case maps each option's name to its value.

It shares no formula with the program but the series itself: it uses the textbook's sines and
cosines, and not the program's weights or its bounds.
"""
import collections
import functools
import itertools
from decimal import Decimal, getcontext

getcontext().prec = 70
PI = Decimal("3.141592653589793238462643383279502884197169399375105820974944592307816")

Temperatures = collections.namedtuple("Temperatures", "center average surface")


def sin(x):
    x %= 2 * PI
    term = total = x
    for n in itertools.count(2, 2):
        term *= -x * x / (n * (n + 1))
        if total + term == total:
            return total
        total += term


def cos(x):
    return sin(x + PI / 2)


def eigenvalue(biot, n):
    low, high = (n - 1) * PI, n * PI
    for _ in range(160):
        x = (low + high) / 2
        low, high = (x, high) if 1 - x * cos(x) / sin(x) < biot else (low, x)
    return x


@functools.cache
def term(biot, n):
    """The eigenvalue, and the coefficients for the center, the average and the surface."""
    x = eigenvalue(biot, n)
    moment = sin(x) - x * cos(x)
    center = 4 * moment / (2 * x - sin(2 * x))
    return x, (center, center * 3 * moment / x**3, center * sin(x) / x)


def biot_number(case):
    radius, conductivity = Decimal(case["radius"]), Decimal(case["conductivity"])
    return Decimal(case["transfer-coefficient"]) * radius / conductivity


def fourier_number(case, seconds):
    return Decimal(case["diffusivity"]) * seconds / Decimal(case["radius"]) ** 2


def center_terms(case, seconds, at_least):
    """The center's terms, as parts of the starting difference, until they no longer matter."""
    biot, fourier = biot_number(case), fourier_number(case, seconds)
    terms = []
    while len(terms) < at_least or abs(terms[-1]) > abs(terms[0]) * Decimal("1e-35"):
        x, (center, _, _) = term(biot, len(terms) + 1)
        terms.append(center * (-x * x * fourier).exp())
    return terms


def temperatures(case, seconds):
    start, air = Decimal(case["start"]), Decimal(case["air"])
    if seconds == 0:
        return Temperatures(start, start, start)
    biot, fourier = biot_number(case), fourier_number(case, seconds)
    sums = [0, 0, 0]
    for n in itertools.count(1):
        x, coefficients = term(biot, n)
        if x * x * fourier > 60:
            return Temperatures(*(air + (start - air) * part for part in sums))
        sums = [part + c * (-x * x * fourier).exp() for part, c in zip(sums, coefficients)]
