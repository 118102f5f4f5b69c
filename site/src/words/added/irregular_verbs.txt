broadcast forecast foresee input mislead misread misunderstand offset outdo overhear override
oversee overtake overthrow redo redraw repay reread rerun reset rethink rewrite rid slit undergo
undertake uphold withhold withstand
