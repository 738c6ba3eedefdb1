# mrr

Turns subscription contracts into a monthly account of recurring revenue. SPEC.md describes it.
