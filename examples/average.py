def average(marks):
    for mark in marks:
        points = 0
        print("adding", mark)
        if is_valid(mark) == True:
            points += mark
        return points / len(marks)
