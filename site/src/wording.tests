expect [25, 26, 49, 50].map(paces) == ["5 paces", "5.1 paces", "7 paces", "7.1 paces"]
