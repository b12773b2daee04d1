"""Split the numbers from 0 to 9 into evens and odds, and print the evens first."""
def split(numbers):
    evens = []
    odds = []
    for n in numbers:
        if n % 2 == 0:
            evens.append(n)
        else:
            odds.append(n)
    return evens, odds

first, second = split(range(10))
print(first)
print(second)
