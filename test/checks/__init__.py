"""What the scripts in test/ share. They check the rules from nothing but what the program writes and prints.

None of this shares any code with the program. Lengths are in millimeters, and points are complex numbers.
"""
