# The old module needs no packages. The next line ships it with the command.
# files: legacy/homepage.py
