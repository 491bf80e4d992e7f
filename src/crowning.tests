const table_range = Crowning { min_mm: 0.05, max_mm: 0.8, mm_per_100_t: 0.6 }

expect table_range.needed_for(100) == 0.6
expect table_range.needed_for(61.1) == 0.367

expect table_range.is_in_range(0.05) and table_range.is_in_range(0.8)
expect not table_range.is_in_range(0.049) and not table_range.is_in_range(0.801)

expect table_range.setting_for(0.367) == 0.367
expect table_range.setting_for(0.801) == 0.8
expect table_range.setting_for(0) == 0.05
