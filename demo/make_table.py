"""Prints a mapping table for CP949, the superset of EUC-KR that Korean Windows uses."""

for code in range(0x8100, 0x10000):
    try:
        char = code.to_bytes(2, "big").decode("cp949")
    except UnicodeDecodeError:
        continue
    print(f"0x{code:04X}\t0x{ord(char):04X}")
