# Story jump

A TCP console that prepares a test character for any quest, by finding a legal history for it.
