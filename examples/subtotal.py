for row in rows:
    s = 0
    s += a(row)
    s += b(row)
    print(s)
print(s)
