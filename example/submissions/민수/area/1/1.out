-nan
