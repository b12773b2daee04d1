"""Print the cost of an order, with tax and delivery."""
price = 12.5
quantity = 4
tax_rate = 0.2
delivery = 3
subtotal = price * quantity
print(subtotal * (1 + tax_rate) + delivery)
