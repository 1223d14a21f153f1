# withhold

Hides cells of a two-way table so that its confidential counts can't be recovered from the totals.
