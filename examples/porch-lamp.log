# This log's clock is 2 s slow, so each report seems to come before its command.
2027-01-06T10:00:08.400Z state   lamp on cause=c1
2027-01-06T10:00:18.400Z state   lamp off cause=c2
2027-01-06T10:00:28.400Z state   lamp on cause=c3
2027-01-06T10:00:38.400Z state   lamp off cause=c4
