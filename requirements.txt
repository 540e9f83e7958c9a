# The old scorer needs only the standard library.
# files: legacy/cricket
