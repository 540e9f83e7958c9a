"""The older cricket scorer. It knows nothing of the command that shadows it."""
