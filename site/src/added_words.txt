ACNE ANTSY AX BALED BRA BRAY BRAYS CAW DINT FAX GRAM GRAMS ID PANED PI PIED ROAN SPLAT TAX YAW
