"""Print the average of the scores."""
scores = [72, 88, 95]
total = 0
for score in scores:
    total += score
print(f"Average: {total / len(scores):.1f}")
