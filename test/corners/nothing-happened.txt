# Nothing happened.
